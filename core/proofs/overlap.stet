// Why an overlap is the sum of its shared parts. Each item adds to it for every time that it's
// counted after the first. An item has one gate, so the overlap can be added up gate by gate, and
// the items that have a branch as their gate are all counted just as often as that branch.

import ../gates { amount_behind, are_items_of, gate_of, is_behind }
import ../shape { FiledItem, Shape, are_some_before, own_of }
import ../under { amount_at }
import ./behind
import ./children { children_as_sum, total_if_child }
import ./lists { sum_over_range }
import ./paths
import ./search { are_all_within }

spec fn extra_times(shape: Shape, parents: [Size], category: Size) -> Int {
  max(shape.times_counted(parents, category) - 1, 0)
}

// What an item adds to the overlap.
pub spec fn item_excess(shape: Shape, number: Int, category: Size) -> Int {
  item = shape.items.get(number) else return 0
  extra_times(shape, item.categories, category) * item.amount
}

spec fn has_gate(shape: Shape, number: Int, gate: Int, category: Size) -> Bool {
  shape.items.get(number) is some(item) and gate_of(shape, item.categories, category) == gate
}

spec fn share(shape: Shape, number: Int, gate: Int, category: Size) -> Int {
  if has_gate(shape, number, gate, category) { item_excess(shape, number, category) } else { 0 }
}

// What the items that have this gate add to it.
pub spec fn gate_excess(shape: Shape, gate: Int, category: Size) -> Int {
  range_list(0, shape.items.size).sum(number => share(shape, number, gate, category))
}

pub spec fn overlap_of(shape: Shape, category: Size) -> Int {
  own_of(shape.items, category)
    + shape.children_of(category, shape.parents.size)
    - shape.total_of(shape.items, category)
}

pub proof fn overlap_is_excesses(shape: Shape, within: [Size], category: Size) {
  spec numbers = range_list(0, shape.items.size)

  require category < shape.parents.size, are_all_within(shape, within, category)

  claim overlap_of(shape, category) == within.sum(gate => gate_excess(shape, gate, category))
  claim every item in shape.items {
    any gate in within { gate == gate_of(shape, item.categories, category) }
  }

  overlap_by_item(shape, category)
  prove overlap_of(shape, category) == numbers.sum(number => item_excess(shape, number, category))
  prove every item in shape.items { within.has(gate_of(shape, item.categories, category)) } by {
    highest = gate_of(shape, item.categories, category)
    if highest != category {
      behind.has_same_gate(shape, item.categories, highest, category)
    }
  }

  prove every number in numbers {
    item_excess(shape, number, category) == within.sum(gate => share(shape, number, gate, category))
  } by {
    if within.find(gate_of(shape, shape.items[number].categories, category)) is some(at) {
      sum_differs_at(within, at, gate => share(shape, number, gate, category), _ => 0)
    }
  }

  sum_by_rows_or_columns(
    numbers,
    within,
    (number, gate) => share(shape, number, gate, category),
    number => item_excess(shape, number, category),
    gate => gate_excess(shape, gate, category),
  )
}

// What has one parent is only counted again if its gate is.
proof fn plain_is_counted_once(shape: Shape, parents: [Size], category: Size) {
  require are_some_before(parents, shape.parents.size)
  claim if not shape.is_under(parents, category)
      or (parents.size == 1 and gate_of(shape, parents, category) == category) {
    shape.times_counted(parents, category) <= 1
  }

  counted_if_under(shape, parents, category)
  if parents.size == 1 and shape.is_under(parents, category) {
    prove parents[0] == category or is_behind(shape, parents, parents[0], category)
  }
}

// Only the items that may be repeats at a gate add anything there.
pub proof fn only_these_add(shape: Shape, items: [Size], gate: Size, category: Size) {
  require gate < shape.parents.size, are_items_of(shape, items, gate, category)
  claim gate_excess(shape, gate, category)
    == items.sum(number => item_excess(shape, number, category))
  claim every number, item in shape.items {
    if has_gate(shape, number, gate, category)
        and shape.times_counted(item.categories, category) > 1 {
      items.has(number)
    }
  }

  prove every number, item in shape.items {
    if has_gate(shape, number, gate, category)
        and shape.times_counted(item.categories, category) > 1 {
      items.has(number)
    }
  } by {
    if gate != category {
      behind.has_same_gate(shape, item.categories, gate, category)
      behind.is_counted_alike(shape, item.categories, gate, category)
      plain_is_counted_once(shape, shape.parents[gate], category)
    }
  }

  sum_over_range(
    items,
    shape.items.size,
    number => item_excess(shape, number, category),
    number => share(shape, number, gate, category),
  )
}

// A branch with one parent is no repeat, and nor are its items.
pub proof fn plain_branch_adds_nothing(shape: Shape, branch: Size, category: Size) {
  require category < branch < shape.parents.size, shape.parents[branch].size == 1
  claim gate_excess(shape, branch, category) == 0
  claim shape.times_counted(shape.parents[branch], category) <= 1
    or gate_of(shape, shape.parents[branch], category) != category
  claim every item in shape.items {
    gate_of(shape, item.categories, category) != branch
      or shape.times_counted(item.categories, category) <= 1
  }

  plain_is_counted_once(shape, shape.parents[branch], category)
  items_follow_branch(shape, branch, category)
}

// The items that have a branch as their gate are those behind it, unless it's behind another.
pub proof fn items_follow_branch(shape: Shape, branch: Size, category: Size) {
  spec parents = shape.parents[branch]

  require category < branch < shape.parents.size

  claim every item in shape.items {
    (gate_of(shape, item.categories, category) == branch)
      == (is_behind(shape, item.categories, branch, category)
        and gate_of(shape, parents, category) == category)
  }

  claim every item in shape.items {
    if is_behind(shape, item.categories, branch, category) {
      shape.times_counted(item.categories, category) == shape.times_counted(parents, category)
    }
  }

  prove every item in shape.items {
    if is_behind(shape, item.categories, branch, category) {
      gate_of(shape, item.categories, category) == behind.gate_at(shape, branch, category)
        and shape.times_counted(item.categories, category) == shape.times_counted(parents, category)
    }
  } by {
    behind.has_same_gate(shape, item.categories, branch, category)
    behind.is_counted_alike(shape, item.categories, branch, category)
  }
}

// A shared branch's items add up to its amount, and each adds to the overlap as often as it does.
pub proof fn branch_has_its_items(shape: Shape, items: [Size], branch: Size, category: Size) {
  spec parents = shape.parents[branch]
  spec sum = items.sum(number => amount_at(shape, number))

  require category < branch < shape.parents.size, parents.size > 1
  require are_items_of(shape, items, branch, category)

  claim if gate_of(shape, parents, category) == category {
    sum == amount_behind(shape, branch, category)
  } else {
    items.is_empty()
  }

  claim gate_excess(shape, branch, category) == extra_times(shape, parents, category) * sum

  items_follow_branch(shape, branch, category)
  only_these_add(shape, items, branch, category)
  sum_scaled(
    items,
    extra_times(shape, parents, category),
    number => amount_at(shape, number),
    number => item_excess(shape, number, category),
  )
  if gate_of(shape, parents, category) == category {
    sum_over_range(
      items,
      shape.items.size,
      number => amount_at(shape, number),
      number => if has_gate(shape, number, branch, category) {
        amount_at(shape, number)
      } else {
        0
      },
    )
  }
}

spec fn amount_in_child(shape: Shape, item: FiledItem, child: Int, category: Size) -> Int {
  if shape.is_child(child, category) and shape.is_under(item.categories, child) {
    item.amount
  } else {
    0
  }
}

spec fn amount_in_children(shape: Shape, item: FiledItem, category: Size) -> Int {
  range_list(0, shape.parents.size).sum(child => amount_in_child(shape, item, child, category))
}

proof fn overlap_by_item(shape: Shape, category: Size) {
  spec all = range_list(0, shape.parents.size)
  claim overlap_of(shape, category)
    == shape.items.sum(item => extra_times(shape, item.categories, category) * item.amount)

  children_as_sum(shape, category, shape.parents.size)
  sum_by_rows_or_columns(
    shape.items,
    all,
    (item, child) => amount_in_child(shape, item, child, category),
    item => amount_in_children(shape, item, category),
    child => total_if_child(shape, child, category),
  )
  prove every item in shape.items {
    extra_times(shape, item.categories, category) * item.amount
      == (if item.categories.has(category) { item.amount } else { 0 })
        + amount_in_children(shape, item, category)
        - (if shape.is_under(item.categories, category) { item.amount } else { 0 })
  } by {
    counted_if_under(shape, item.categories, category)
    sum_scaled(
      all,
      item.amount,
      child => Int(shape.is_child(child, category) and shape.is_under(item.categories, child)),
      child => amount_in_child(shape, item, child, category),
    )
  }
}

pub proof fn counted_if_under(shape: Shape, parents: [Size], category: Size) {
  claim shape.is_under(parents, category) == (shape.times_counted(parents, category) > 0)

  prove every parent in parents {
    if shape.is_within(parent, category) and parent != category {
      any child in 0..shape.parents.size {
        shape.is_child(child, category) and shape.is_under(parents, child)
      }
    }
  } by {
    paths.enters_by_child(shape, parent, category)
  }

  prove every child in 0..shape.parents.size {
    every parent in parents {
      if shape.is_child(child, category) and shape.is_within(parent, child) {
        shape.is_within(parent, category)
      }
    }
  } by {
    paths.join(shape, parent, child, category)
  }
}
