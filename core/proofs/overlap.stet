// Why an overlap is the sum of its shared parts. Each item adds to it for every time that it's
// counted after the first. If the item's paths meet below the category, the highest place where
// they meet is counted just as often, and has the item in its exclusive total.

import ../shape { FiledItem, Shape, are_some_before, own_of }
import ./named { children_as_sum, total_if_child }
import ./paths

spec fn extra_times(shape: Shape, parents: [Size], category: Size) -> Int {
  max(shape.times_counted(parents, category) - 1, 0)
}

pub spec fn meets_below(shape: Shape, parents: [Size], category: Size) -> Bool {
  any gate in category + 1..shape.parents.size { shape.is_only_under(parents, gate) }
}

// The extra times that something answers for itself, since no category below does.
pub spec fn own_extra(shape: Shape, parents: [Size], category: Size) -> Int {
  if meets_below(shape, parents, category) { 0 } else { extra_times(shape, parents, category) }
}

spec fn branch_extra(shape: Shape, branch: Int, category: Size) -> Int {
  if 0 <= branch < shape.parents.size {
    own_extra(shape, shape.parents[branch], category)
  } else {
    0
  }
}

pub spec fn branch_excess(shape: Shape, branch: Int, category: Size) -> Int {
  branch_extra(shape, branch, category) * shape.exclusive_of(shape.items, branch)
}

pub spec fn item_excess(shape: Shape, item: FiledItem, category: Size) -> Int {
  own_extra(shape, item.categories, category) * item.amount
}

pub spec fn overlap_of(shape: Shape, category: Size) -> Int {
  own_of(shape.items, category)
    + shape.children_of(category, shape.parents.size)
    - shape.total_of(shape.items, category)
}

pub proof fn overlap_is_excesses(shape: Shape, category: Size) {
  spec all = range_list(0, shape.parents.size)
  claim overlap_of(shape, category)
    == all.sum(branch => branch_excess(shape, branch, category))
      + shape.items.sum(item => item_excess(shape, item, category))

  overlap_by_item(shape, category)
  prove every item in shape.items {
    extra_times(shape, item.categories, category) * item.amount
      == item_excess(shape, item, category) + carried(shape, item, category)
  } by {
    one_answers(shape, item, category)
  }

  prove every branch in all {
    branch_excess(shape, branch, category)
      == shape.items.sum(item => share(shape, item, branch, category))
  } by {
    sum_scaled(
      shape.items,
      branch_extra(shape, branch, category),
      item => if shape.is_only_under(item.categories, branch) { item.amount } else { 0 },
      item => share(shape, item, branch, category),
    )
  }

  sum_by_rows_or_columns(
    shape.items,
    all,
    (item, branch) => share(shape, item, branch, category),
    item => carried(shape, item, category),
    branch => branch_excess(shape, branch, category),
  )
}

// The part of a branch's excess that comes from one item.
spec fn share(shape: Shape, item: FiledItem, branch: Int, category: Size) -> Int {
  if shape.is_only_under(item.categories, branch) {
    branch_extra(shape, branch, category) * item.amount
  } else {
    0
  }
}

spec fn carried(shape: Shape, item: FiledItem, category: Size) -> Int {
  range_list(0, shape.parents.size).sum(branch => share(shape, item, branch, category))
}

spec fn amount_in_child(shape: Shape, item: FiledItem, child: Int, category: Size) -> Int {
  if shape.is_child(child, category) and shape.is_under(item.categories, child) {
    item.amount
  } else {
    0
  }
}

spec fn amount_in_children(shape: Shape, item: FiledItem, category: Size) -> Int {
  range_list(0, shape.parents.size).sum(child => amount_in_child(shape, item, child, category))
}

proof fn overlap_by_item(shape: Shape, category: Size) {
  spec all = range_list(0, shape.parents.size)
  claim overlap_of(shape, category)
    == shape.items.sum(item => extra_times(shape, item.categories, category) * item.amount)

  children_as_sum(shape, category, shape.parents.size)
  sum_by_rows_or_columns(
    shape.items,
    all,
    (item, child) => amount_in_child(shape, item, child, category),
    item => amount_in_children(shape, item, category),
    child => total_if_child(shape, child, category),
  )
  prove every item in shape.items {
    extra_times(shape, item.categories, category) * item.amount
      == (if item.categories.has(category) { item.amount } else { 0 })
        + amount_in_children(shape, item, category)
        - (if shape.is_under(item.categories, category) { item.amount } else { 0 })
  } by {
    counted_if_under(shape, item.categories, category)
    sum_scaled(
      all,
      item.amount,
      child => Int(shape.is_child(child, category) and shape.is_under(item.categories, child)),
      child => amount_in_child(shape, item, child, category),
    )
  }
}

pub proof fn counted_if_under(shape: Shape, parents: [Size], category: Size) {
  claim shape.is_under(parents, category) == (shape.times_counted(parents, category) > 0)

  prove every parent in parents {
    if shape.is_within(parent, category) and parent != category {
      any child in 0..shape.parents.size {
        shape.is_child(child, category) and shape.is_under(parents, child)
      }
    }
  } by {
    paths.enters_by_child(shape, parent, category)
  }

  prove every child in 0..shape.parents.size {
    every parent in parents {
      if shape.is_child(child, category) and shape.is_within(parent, child) {
        shape.is_within(parent, category)
      }
    }
  } by {
    paths.join(shape, parent, child, category)
  }
}

// An item's extra times are answered for once, by itself or by the highest of its gates below.
proof fn one_answers(shape: Shape, item: FiledItem, category: Size) {
  spec all = range_list(0, shape.parents.size)

  require are_some_before(item.categories, shape.parents.size)

  claim extra_times(shape, item.categories, category) * item.amount
    == item_excess(shape, item, category) + carried(shape, item, category)

  prove every branch in 0..shape.parents.size {
    branch > category or branch_extra(shape, branch, category) == 0
  } by {
    counted_if_under(shape, shape.parents[branch], category)
  }

  if all.find_where(branch => branch > category and shape.is_only_under(item.categories, branch))
      is some(gate) {
    highest_gate_answers(shape, item.categories, gate, category)
    sum_differs_at(all, gate, branch => share(shape, item, branch, category), _ => 0)
  }
}

proof fn highest_gate_answers(shape: Shape, parents: [Size], gate: Size, category: Size) {
  require parents.size > 0, category < gate < shape.parents.size, shape.is_only_under(parents, gate)
  require every other in category + 1..gate { not shape.is_only_under(parents, other) }
  claim branch_extra(shape, gate, category) == extra_times(shape, parents, category)
  claim every lower in gate + 1..shape.parents.size {
    if shape.is_only_under(parents, lower) { branch_extra(shape, lower, category) == 0 }
  }

  gate_is_counted_alike(shape, parents, gate, category)
  prove every other in category + 1..shape.parents.size {
    every parent in parents {
      if shape.is_only_under(shape.parents[gate], other) {
        other < gate and shape.is_only_within(parent, other)
      }
    }
  } by {
    paths.join_unavoidable(shape, parent, gate, other)
  }

  prove every lower in gate + 1..shape.parents.size {
    if shape.is_only_under(parents, lower) { shape.is_only_under(shape.parents[lower], gate) }
  } by {
    paths.unavoidable_is_reached(shape, parents[0], lower)
    paths.through_gate(shape, parents[0], gate, lower)
  }
}

// What can only be reached through a gate below the category is in just the children that have the
// gate.
pub proof fn gate_decides(shape: Shape, parents: [Size], gate: Size, category: Size) {
  require parents.size > 0, category < gate < shape.parents.size, shape.is_only_under(parents, gate)
  claim not parents.has(category)
  claim every child in 0..shape.parents.size {
    if shape.is_child(child, category) {
      shape.is_under(parents, child) == shape.is_within(gate, child)
    }
  }

  paths.unavoidable_is_reached(shape, parents[0], gate)
  prove every child in 0..shape.parents.size {
    if shape.is_within(gate, child) { shape.is_within(parents[0], child) }
  } by {
    paths.join(shape, parents[0], gate, child)
  }

  prove every child in 0..shape.parents.size {
    every parent in parents {
      if shape.is_child(child, category) and shape.is_within(parent, child) {
        shape.is_within(gate, child)
      }
    }
  } by {
    paths.through_gate(shape, parent, gate, child)
  }
}

proof fn gate_is_counted_alike(shape: Shape, parents: [Size], gate: Size, category: Size) {
  require parents.size > 0, category < gate < shape.parents.size, shape.is_only_under(parents, gate)
  claim shape.times_counted(parents, category) == shape.times_counted(shape.parents[gate], category)

  gate_decides(shape, parents, gate, category)
  sum_differs_at(
    range_list(0, shape.parents.size),
    gate,
    child => Int(shape.is_child(child, category) and shape.is_under(parents, child)),
    child => Int(shape.is_child(child, category) and shape.is_under(shape.parents[gate], child)),
  )
}
