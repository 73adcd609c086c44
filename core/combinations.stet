// Works out just which of some chosen categories each item is under. A combination is a set of
// positions in the chosen list, with a bit for each, so a link costs one step for every 64 of them.

import bitset { BitSet }
import ./shape { Shape }
import ./under { amount_of, are_categories, is_item_under, marked, under_any }

// The items that are under the chosen categories at these positions, and under no other chosen one.
pub data Group { positions: List<Size>, items: List<Size>, amount: i128 }

// Splits the items that are under any chosen category, by which of those they're under. The largest
// groups come first.
pub fn groups_of(shape: Shape, chosen: [Size]) -> List<Group> {
  proved require are_categories(shape, chosen)

  above = chosen_above(shape, chosen)
  by_combination = marked(under_any(shape, chosen))
    .group_by(number => copy union_of(above, shape.items[number].categories).key())
  var groups = by_combination.map((key, items) => Group {
    positions: BitSet.of_words(key).list(),
    items,
    amount: amount_of(shape, items),
  })

  groups.sort_with(comes_first)
  groups
}

fn comes_first(a: Group, b: Group) -> Bool {
  if a.amount.abs() == b.amount.abs() {
    a.items[0] < b.items[0]
  } else {
    a.amount.abs() > b.amount.abs()
  }
}

// Says of each item whether it's under every chosen category.
pub fn under_all(shape: Shape, chosen: [Size]) -> List<Bool> {
  proved require are_categories(shape, chosen)
  claim result.size == shape.items.size
  claim every number, mark in result {
    mark == every category in chosen { is_item_under(shape, number, category) }
  }

  above = chosen_above(shape, chosen)
  all_chosen = BitSet.new().complement(chosen.size)
  shape.items.map(item => union_of(above, item.categories).has_all(all_chosen))
}

// Returns the combination that's at or above each category.
fn chosen_above(shape: Shape, chosen: [Size]) -> List<BitSet> {
  proved require are_categories(shape, chosen)
  claim are_above(result, shape, chosen)

  var above = List.filled(shape.parents.size, BitSet.new())
  for position, category in chosen { above[category].add(position) }
  for category, parents in shape.parents {
    invariant every each, set in above {
      every position: Int {
        set.has(position)
          == (0 <= position < chosen.size
            and if each < category {
              shape.is_within(each, chosen[position])
            } else {
              each == chosen[position]
            })
      }
    }

    inherited = union_of(above, parents)
    above[category].add_all(inherited)
  }

  above
}

fn union_of(above: [BitSet], categories: [Size]) -> BitSet {
  proved require every category in categories { category < above.size }
  claim never panics
  claim terminates
  claim every position: Int {
    result.has(position) == any category in categories { above[category].has(position) }
  }

  var union = BitSet.new()
  for category in categories { union.add_all(above[category]) }

  union
}

// The claims are written in terms of these definitions, which are never compiled.

spec fn are_above(above: [BitSet], shape: Shape, chosen: [Size]) -> Bool {
  above.size == shape.parents.size and every category, set in above {
    every position: Int {
      set.has(position)
        == (0 <= position < chosen.size and shape.is_within(category, chosen[position]))
    }
  }
}
