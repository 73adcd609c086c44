// Why the sums of the numbered hierarchy are those of the names that it stands for.

import ../../rollup { Category, Item }
import ../given {
  can_reach, children_in, exclusive_in, is_directly_in, is_in, is_only_in, must_reach, own_in,
  total_in,
}
import ../hierarchy { Hierarchy, are_numbers_of }
import ../shape { Shape, own_of, top }
import ./children { children_as_sum, total_if_child }
import ./lists { sum_over_range }
import ./paths

spec fn place_of(hierarchy: Hierarchy, number: Int) -> Text? {
  if top < number < hierarchy.names.size { hierarchy.names[number] } else { none }
}

pub spec fn has_same_sums(
  hierarchy: Hierarchy,
  categories: [Category],
  items: [Item],
  number: Size,
) -> Bool {
  shape = hierarchy.shape
  place = place_of(hierarchy, number)
  shape.total_of(shape.items, number) == total_in(categories, items, place)
    and shape.exclusive_of(shape.items, number) == exclusive_in(categories, items, place)
    and own_of(shape.items, number) == own_in(items, place)
    and shape.children_of(number, shape.parents.size) == children_in(categories, items, place)
}

pub proof fn sums_agree(hierarchy: Hierarchy, categories: [Category], items: [Item], number: Size) {
  require hierarchy.stands_for(categories, items),
    categories.all_distinct(category => category.name)
  require number < hierarchy.names.size
  claim has_same_sums(hierarchy, categories, items, number)

  item_sums_agree(hierarchy, categories, items, number)
  children_agree(hierarchy, categories, items, number)
}

// A path from a category has fewer links than its number, since each leads to a lower one.
proof fn paths_agree(
  hierarchy: Hierarchy,
  categories: [Category],
  items: [Item],
  name: Text,
  ancestor: Text,
  steps: Int,
) {
  decreases max(steps, 0)
  require hierarchy.stands_for(categories, items)
  require hierarchy.numbers.has(name),
    hierarchy.numbers.has(ancestor),
    hierarchy.numbers[name] <= steps
  claim can_reach(categories, name, ancestor, steps)
    == hierarchy.shape.is_within(hierarchy.numbers[name], hierarchy.numbers[ancestor])
  claim must_reach(categories, name, ancestor, steps)
    == hierarchy.shape.is_only_within(hierarchy.numbers[name], hierarchy.numbers[ancestor])

  prove every category in categories {
    every parent in category.parents {
      if category.name == name {
        hierarchy.numbers.has(parent)
          and can_reach(categories, parent, ancestor, steps - 1)
            == hierarchy.shape.is_within(hierarchy.numbers[parent], hierarchy.numbers[ancestor])
          and must_reach(categories, parent, ancestor, steps - 1) == hierarchy.shape.is_only_within(
            hierarchy.numbers[parent],
            hierarchy.numbers[ancestor],
          )
      }
    }
  } by {
    paths_agree(hierarchy, categories, items, parent, ancestor, steps - 1)
  }
}

// What's in a category is in its parents, so the limit on a path's length cuts none short.
pub proof fn parent_has_it_too(
  hierarchy: Hierarchy,
  categories: [Category],
  items: [Item],
  names: [Text],
  child: Category,
  parent: Text,
) {
  require hierarchy.stands_for(categories, items),
    every name in names { hierarchy.numbers.has(name) }
  require categories.has(child), child.parents.has(parent)
  claim if is_in(categories, names, child.name) { is_in(categories, names, parent) }

  // These two steps keep the search short.
  prove hierarchy.numbers.has(parent)
    and hierarchy.shape.is_child(hierarchy.numbers[child.name], hierarchy.numbers[parent])
  prove hierarchy.shape.is_within(hierarchy.numbers[parent], hierarchy.numbers[parent])
    and hierarchy.shape.is_within(hierarchy.numbers[child.name], hierarchy.numbers[parent])

  prove every name in names {
    if can_reach(categories, name, child.name, categories.size) {
      can_reach(categories, name, parent, categories.size)
    }
  } by {
    paths_agree(hierarchy, categories, items, name, child.name, categories.size)
    paths_agree(hierarchy, categories, items, name, parent, categories.size)
    paths.join(
      hierarchy.shape,
      hierarchy.numbers[name],
      hierarchy.numbers[child.name],
      hierarchy.numbers[parent],
    )
  }
}

pub proof fn filing_agrees(
  hierarchy: Hierarchy,
  categories: [Category],
  items: [Item],
  parents: [Size],
  names: [Text],
  number: Size,
) {
  require hierarchy.stands_for(categories, items), number < hierarchy.names.size
  require are_numbers_of(parents, names, hierarchy.numbers)
  claim parents.has(number) == is_directly_in(names, place_of(hierarchy, number))
  claim hierarchy.shape.is_under(parents, number)
    == is_in(categories, names, place_of(hierarchy, number))
  claim hierarchy.shape.is_only_under(parents, number)
    == is_only_in(categories, names, place_of(hierarchy, number))

  if number == top {
    paths.all_is_within_top(hierarchy.shape)
  } else {
    ancestor = hierarchy.names[number]
    prove every name in names {
      can_reach(categories, name, ancestor, categories.size)
          == hierarchy.shape.is_within(hierarchy.numbers[name], number)
        and must_reach(categories, name, ancestor, categories.size)
          == hierarchy.shape.is_only_within(hierarchy.numbers[name], number)
    } by {
      paths_agree(hierarchy, categories, items, name, ancestor, categories.size)
    }
  }
}

proof fn item_sums_agree(
  hierarchy: Hierarchy,
  categories: [Category],
  items: [Item],
  number: Size,
) {
  spec shape = hierarchy.shape
  spec place = place_of(hierarchy, number)

  require hierarchy.stands_for(categories, items), number < hierarchy.names.size

  claim shape.total_of(shape.items, number) == total_in(categories, items, place)
  claim shape.exclusive_of(shape.items, number) == exclusive_in(categories, items, place)
  claim own_of(shape.items, number) == own_in(items, place)

  prove every at, item in items {
    shape.items[at].categories.has(number) == is_directly_in(item.categories, place)
      and shape.is_under(shape.items[at].categories, number)
        == is_in(categories, item.categories, place)
      and shape.is_only_under(shape.items[at].categories, number)
        == is_only_in(categories, item.categories, place)
  } by {
    filing_agrees(hierarchy, categories, items, shape.items[at].categories, item.categories, number)
  }
}

// The two sums have the same terms, in different orders.
proof fn children_agree(hierarchy: Hierarchy, categories: [Category], items: [Item], number: Size) {
  spec shape = hierarchy.shape
  spec place = place_of(hierarchy, number)

  require hierarchy.stands_for(categories, items),
    categories.all_distinct(category => category.name)
  require number < hierarchy.names.size

  claim shape.children_of(number, shape.parents.size) == children_in(categories, items, place)

  numbers = categories.map(category => hierarchy.numbers.get(category.name) else top)
  prove every at, child in categories {
    total_if_child(shape, numbers[at], number)
      == if is_directly_in(child.parents, place) {
        total_in(categories, items, child.name)
      } else {
        0
      }
  } by {
    // A category is a child in one just if it is in the other, and it has the same total.
    filing_agrees(hierarchy, categories, items, shape.parents[numbers[at]], child.parents, number)
    item_sums_agree(hierarchy, categories, items, numbers[at])
  }

  prove every child in 1..shape.parents.size { numbers.has(child) }
  sum_over_range(
    numbers,
    shape.parents.size,
    child => total_if_child(shape, child, number),
    child => total_if_child(shape, child, number),
  )
  children_as_sum(shape, number, shape.parents.size)
}
