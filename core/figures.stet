// Works out all that's reported about each category.

import ../rollup { Figures }
import ./shape { Shape, own_of }
import ./sums { Sums, add_to_each }

pub data Overflow { category: Size }

// Returns each category's figures, by its number.
pub fn figures_of(shape: Shape) -> List<Figures> fails Overflow {
  claim if succeeds { are_right(result, shape) }
  claim fails == any category in 0..shape.parents.size { overflows(shape, category) }
  claim if fails e {
    e.category < shape.parents.size and overflows(shape, e.category)
  }

  sums = Sums.new(shape)
  own = own_sums(shape)
  children = children_sums(shape, sums)
  var figures = List<Figures>()

  // Children come first, so that an overflow names a category whose children all fit.
  for category in reverse 0..shape.parents.size {
    invariant figures.size == shape.parents.size - category
    invariant every at, done in figures { is_right(done, shape, shape.parents.size - 1 - at) }

    total = sums.total(category)
    figures.push(Figures {
      total: as_figure(total, category),
      exclusive: as_figure(sums.exclusive[category], category),
      own: as_figure(own[category], category),
      children: as_figure(children[category], category),
      overlap: as_figure(own[category] + children[category] - total, category),
    })
  }

  figures.reverse()
  figures
}

fn own_sums(shape: Shape) -> List<i128> {
  claim result.size == shape.parents.size
  claim every category, sum in result { sum == own_of(shape.items, category) }

  var own = List.filled(shape.parents.size, i128(0))
  for item in shape.items { add_to_each(edit own, item.categories, item.amount) }

  own
}

fn children_sums(shape: Shape, sums: Sums) -> List<i128> {
  proved require sums.is_sized_for(shape)
  proved require every category in 0..shape.parents.size {
    sums.exclusive[category] + sums.shared[category] == shape.total_of(shape.items, category)
  }

  claim result.size == shape.parents.size
  claim every category, sum in result { sum == shape.children_of(category, shape.parents.size) }

  var children = List.filled(shape.parents.size, i128(0))
  for child, parents in shape.parents {
    invariant every category, sum in children { sum == shape.children_of(category, child) }

    add_to_each(edit children, parents, sums.total(child))
  }

  children
}

fn as_figure(sum: i128, category: Size) -> Int fails Overflow {
  Int.of(sum) else fail Overflow { category }
}

// The rules for one category's figures.
pub spec fn is_right(figures: Figures, shape: Shape, category: Size) -> Bool {
  figures.total == shape.total_of(shape.items, category)
    and figures.exclusive == shape.exclusive_of(shape.items, category)
    and figures.own == own_of(shape.items, category)
    and figures.children == shape.children_of(category, shape.parents.size)
    and figures.own + figures.children - figures.overlap == figures.total
}

pub spec fn are_right(by_number: [Figures], shape: Shape) -> Bool {
  by_number.size == shape.parents.size
    and every category in 0..shape.parents.size { is_right(by_number[category], shape, category) }
}

// Whether one of a category's exact figures is outside an Int's range.
pub spec fn overflows(shape: Shape, category: Size) -> Bool {
  total = shape.total_of(shape.items, category)
  own = own_of(shape.items, category)
  children = shape.children_of(category, shape.parents.size)
  not (fits(total)
    and fits(shape.exclusive_of(shape.items, category))
    and fits(own)
    and fits(children)
    and fits(own + children - total))
}

pub spec fn fits(sum: Int) -> Bool { Int.min_value() <= sum <= Int.max_value() }
