// Works out all that's reported about each category.

import ../rollup { Figures }
import ./shape { Shape }
import ./sums { Sums, add_to_each }

pub data Overflow { category: Size }

// Returns each category's figures, by its number.
pub fn figures_of(shape: Shape) -> List<Figures> fails Overflow {
  sums = Sums.new(shape)
  own = own_sums(shape)
  children = children_sums(shape, sums)
  var figures = List<Figures>()

  // Children come first, so that an overflow names a category whose children all fit.
  for category in reverse 0..shape.parents.size {
    total = sums.total(category)
    figures.push(Figures {
      total: narrow(total, category),
      exclusive: narrow(sums.exclusive[category], category),
      own: narrow(own[category], category),
      children: narrow(children[category], category),
      overlap: narrow(own[category] + children[category] - total, category),
    })
  }

  figures.reverse()
  figures
}

fn own_sums(shape: Shape) -> List<i128> {
  var own = List.filled(shape.parents.size, i128(0))
  for item in shape.items { add_to_each(edit own, item.categories, item.amount) }
  own
}

fn children_sums(shape: Shape, sums: Sums) -> List<i128> {
  var children = List.filled(shape.parents.size, i128(0))
  for child, parents in shape.parents { add_to_each(edit children, parents, sums.total(child)) }
  children
}

fn narrow(sum: i128, category: Size) -> Int fails Overflow {
  Int.of(sum) else fail Overflow { category }
}
