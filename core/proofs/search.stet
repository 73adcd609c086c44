// Why an explanation only has to look at what's under the category and has several parents.

import ../hierarchy { Hierarchy }
import ../shape { Shape, are_distinct, are_some_before }
import ./lists { sum_over_range }
import ./overlap { branch_excess, counted_if_under, item_excess, own_extra }

// Whether `within` has the category and each one that's under it, once, and nothing else.
pub spec fn are_all_within(shape: Shape, within: [Size], category: Size) -> Bool {
  are_distinct(within)
    and (every each in within { each < shape.parents.size })
    and every each in 0..shape.parents.size { within.has(each) == shape.is_within(each, category) }
}

pub proof fn search_is_exact(hierarchy: Hierarchy, found: [Size], category: Size) {
  require are_distinct(found),
    found.has(category),
    every each in found { each < hierarchy.children.size }
  require every each in found {
    every child in hierarchy.children[each] { found.has(child) }
  }

  require every at, each in found {
    each == category or any earlier in 0..at { hierarchy.children[found[earlier]].has(each) }
  }

  claim are_all_within(hierarchy.shape, found, category)

  prove every at in 0..found.size { hierarchy.shape.is_within(found[at], category) }
}

proof fn adds_nothing(shape: Shape, parents: [Size], category: Size) {
  require are_some_before(parents, shape.parents.size)
  claim if parents.size == 1 or not shape.is_under(parents, category) {
    own_extra(shape, parents, category) == 0
  }

  counted_if_under(shape, parents, category)
  if parents.size == 1 { prove shape.is_only_under(parents, parents[0]) }
}

pub proof fn plain_branch_adds_nothing(shape: Shape, branch: Size, category: Size) {
  require branch < shape.parents.size
  claim if branch == category
      or shape.parents[branch].size == 1
      or not shape.is_within(branch, category) {
    branch_excess(shape, branch, category) == 0
  }

  if branch > 0 { adds_nothing(shape, shape.parents[branch], category) }
}

pub proof fn only_branches_within_add(shape: Shape, within: [Size], category: Size) {
  require are_all_within(shape, within, category)
  claim within.sum(branch => branch_excess(shape, branch, category))
    == range_list(0, shape.parents.size).sum(branch => branch_excess(shape, branch, category))

  prove every branch in 0..shape.parents.size {
    within.has(branch) or branch_excess(shape, branch, category) == 0
  } by {
    plain_branch_adds_nothing(shape, branch, category)
  }

  sum_over_range(
    within,
    shape.parents.size,
    branch => branch_excess(shape, branch, category),
    branch => branch_excess(shape, branch, category),
  )
}

pub spec fn excess_at(shape: Shape, number: Int, category: Size) -> Int {
  if 0 <= number < shape.items.size { item_excess(shape, shape.items[number], category) } else { 0 }
}

pub proof fn only_shared_items_add(
  hierarchy: Hierarchy,
  within: [Size],
  shared: [Size],
  category: Size,
) {
  spec shape = hierarchy.shape

  require are_all_within(shape, within, category)
  require are_distinct(shared), every number in shared { number < shape.items.size }
  require every each in within {
    every number in hierarchy.items[each] {
      shape.items[number].categories.size <= 1 or shared.has(number)
    }
  }

  claim shared.sum(number => excess_at(shape, number, category))
    == shape.items.sum(item => item_excess(shape, item, category))
  claim every number in 0..shape.items.size {
    shared.has(number) or excess_at(shape, number, category) == 0
  }

  prove every number, item in shape.items {
    shared.has(number) or excess_at(shape, number, category) == 0
  } by {
    adds_nothing(shape, item.categories, category)
  }

  sum_over_range(
    shared,
    shape.items.size,
    number => excess_at(shape, number, category),
    number => excess_at(shape, number, category),
  )
}
