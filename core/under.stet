// Finds the items that are under some chosen categories. Parents have lower numbers than their
// children, so one pass down the categories and one over the items settle it.

import ./shape { Shape, top }

// Says of each item whether some path from the top to it goes through a chosen category.
pub fn under_any(shape: Shape, chosen: [Size]) -> List<Bool> {
  proved require are_categories(shape, chosen)
  claim result.size == shape.items.size
  claim every number, mark in result { mark == is_under_any(shape, number, chosen) }

  var is_within = marks(shape, chosen)
  for category, parents in shape.parents {
    invariant every each, mark in is_within {
      mark
        == if each < category {
          any above in chosen { shape.is_within(each, above) }
        } else {
          chosen.has(each)
        }
    }

    if parents.any(parent => is_within[parent]) { is_within[category] = true }
  }

  shape.items.map(item => item.categories.any(category => is_within[category]))
}

// Says of each item whether every such path does, though not always through the same category.
pub fn only_under(shape: Shape, chosen: [Size]) -> List<Bool> {
  proved require are_categories(shape, chosen)
  claim result.size == shape.items.size
  claim every number, mark in result { mark == is_only_under_chosen(shape, number, chosen) }

  var is_cut_off = marks(shape, chosen)
  for category, parents in shape.parents {
    invariant every each, mark in is_cut_off {
      mark == if each < category { must_pass(shape, each, chosen) } else { chosen.has(each) }
    }

    if category != top and parents.all(parent => is_cut_off[parent]) { is_cut_off[category] = true }
  }

  shape.items.map(item => item.categories.all(category => is_cut_off[category]))
}

// Says of each category whether it's chosen.
fn marks(shape: Shape, chosen: [Size]) -> List<Bool> {
  proved require are_categories(shape, chosen)
  claim result.size == shape.parents.size
  claim every category, mark in result { mark == chosen.has(category) }

  var is_chosen = List.filled(shape.parents.size, false)
  for category in chosen { is_chosen[category] = true }

  is_chosen
}

// Returns the numbers of the items that are marked, in the order that the items were given.
pub fn marked(is_marked: [Bool]) -> List<Size> {
  claim result == numbers_where(is_marked.size, number => is_marked.get(number) == true)

  var numbers = List<Size>()
  for number, mark in is_marked {
    if mark { numbers.push(number) }
  }

  numbers
}

// Adds up these items. The sum is wider than an amount, so that their order doesn't matter.
pub fn amount_of(shape: Shape, numbers: [Size]) -> i128 {
  claim result == numbers.sum(number => amount_at(shape, number))

  numbers.sum(number => i128(shape.items[number].amount))
}

// The claims are written in terms of these definitions, which are never compiled.

pub spec fn are_categories(shape: Shape, chosen: [Size]) -> Bool {
  every category in chosen { category < shape.parents.size }
}

// The numbers below `count` that pass a test, in rising order.
pub spec fn numbers_where(count: Int, passes: fn(Int) -> Bool) -> List<Int> {
  range_list(0, count).filter(passes)
}

pub spec fn amount_at(shape: Shape, item: Int) -> Int {
  if 0 <= item < shape.items.size { shape.items[item].amount } else { 0 }
}

// The sum of the items that pass a test, each taken once.
pub spec fn amount_where(shape: Shape, passes: fn(Int) -> Bool) -> Int {
  numbers_where(shape.items.size, passes).sum(item => amount_at(shape, item))
}

pub spec fn is_item_under(shape: Shape, item: Int, category: Int) -> Bool {
  0 <= item < shape.items.size and shape.is_under(shape.items[item].categories, category)
}

pub spec fn is_under_any(shape: Shape, item: Int, chosen: [Size]) -> Bool {
  any category in chosen { is_item_under(shape, item, category) }
}

pub spec fn is_only_under_chosen(shape: Shape, item: Int, chosen: [Size]) -> Bool {
  0 <= item < shape.items.size
    and every category in shape.items[item].categories { must_pass(shape, category, chosen) }
}

// Whether every path from `category` up to the top goes through one or another of the chosen.
pub spec fn must_pass(shape: Shape, category: Size, chosen: [Size]) -> Bool {
  decreases category

  if chosen.has(category) { return true }
  top < category < shape.parents.size
    and every parent in shape.parents[category] { must_pass(shape, parent, chosen) }
}

// Whether a category's total counts an item, or with `only_exclusive`, its exclusive total does.
pub spec fn counts_toward(shape: Shape, item: Int, category: Int, only_exclusive: Bool) -> Bool {
  filed = shape.items.get(item) else return false
  if only_exclusive {
    shape.is_only_under(filed.categories, category)
  } else {
    shape.is_under(filed.categories, category)
  }
}
