// Finds the items that are under some chosen categories. Parents have lower numbers than their
// children, so one pass down the categories and one over the items settle it.

import ./shape { Shape, top }

// Says of each item whether some path from the top to it goes through a chosen category.
pub fn under_any(shape: Shape, chosen: [Size]) -> List<Bool> {
  var is_within = marks(shape, chosen)
  for category, parents in shape.parents {
    if parents.any(parent => is_within[parent]) { is_within[category] = true }
  }

  shape.items.map(item => item.categories.any(category => is_within[category]))
}

// Says of each item whether every such path does, though not always through the same category.
pub fn only_under(shape: Shape, chosen: [Size]) -> List<Bool> {
  var is_cut_off = marks(shape, chosen)
  for category, parents in shape.parents {
    if category != top and parents.all(parent => is_cut_off[parent]) { is_cut_off[category] = true }
  }

  shape.items.map(item => item.categories.all(category => is_cut_off[category]))
}

// Says of each category whether it's chosen.
fn marks(shape: Shape, chosen: [Size]) -> List<Bool> {
  var is_chosen = List.filled(shape.parents.size, false)
  for category in chosen { is_chosen[category] = true }

  is_chosen
}

// Returns the numbers of the items that are marked, in the order that the items were given.
pub fn marked(is_marked: [Bool]) -> List<Size> {
  var numbers = List<Size>()
  for number, mark in is_marked {
    if mark { numbers.push(number) }
  }

  numbers
}

// Adds up these items. The sum is wider than an amount, so that their order doesn't matter.
pub fn amount_of(shape: Shape, numbers: [Size]) -> i128 {
  numbers.sum(number => i128(shape.items[number].amount))
}
