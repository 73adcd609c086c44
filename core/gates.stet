// Finds which branch each item belongs to, as seen from one category above it.
//
// Something is behind a category if every path down to it from the one that's being explained goes
// through that category. Its gate is the highest category that it's behind, or if there's none, the
// explained category itself. Links and filings from outside play no part.

import ./hierarchy { Hierarchy }
import ./shape { Shape, top }

// Returns the items under `category` by their gates, in the order that `within` comes to them. It
// leaves out the plain ones that can't be repeats, since both they and their gate have one parent.
pub fn items_by_gate(
  hierarchy: Hierarchy,
  within: [Size],
  category: Size,
) -> Map<Size, List<Size>> {
  shape = hierarchy.shape
  gates = gates_of(shape, within, category)
  var by_gate = Map<Size, List<Size>>(), seen = Set<Size>()
  for below in within {
    gate = gates[below]
    is_shared = gate != category and shape.parents[gate].size > 1
    for number in hierarchy.items[below] {
      filed = shape.items[number].categories
      if filed.size == 1 {
        if is_shared { by_gate.get_or_insert(gate, []).push(number) }
      } else if seen.add(number) {
        by_gate.get_or_insert(common_gate(gates, filed, category), []).push(number)
      }
    }
  }

  by_gate
}

// Returns the gate of what's filed in each of these categories alone.
fn gates_of(shape: Shape, within: [Size], category: Size) -> Map<Size, Size> {
  var gates = Map<Size, Size>()
  gates.reserve(within.size)

  // Parents have lower numbers, so they come first.
  for below in within.sorted() {
    gate = common_gate(gates, shape.parents[below], category)
    gates[below] = if gate == category { below } else { gate }
  }

  gates
}

// Returns the gate that all these parents lead to, or else `category`. Those outside it have none.
fn common_gate(gates: Map<Size, Size>, parents: [Size], category: Size) -> Size {
  var common: Size? = none
  for parent in parents {
    gate = gates.get(parent) else continue
    if common is some(other) and other != gate { return category }
    common = gate
  }

  common else category
}

// The claims are written in terms of these definitions, which are never compiled.

// Whether some path leads up from `low` to `category` without going through `gate`.
pub spec fn can_avoid(shape: Shape, low: Int, gate: Int, category: Size) -> Bool {
  decreases max(low, 0)

  claim if result { shape.is_within(low, category) }

  if low == gate { return false }
  if low == category { return true }
  top < low < shape.parents.size
    and any parent in shape.parents[low] { can_avoid(shape, parent, gate, category) }
}

// Whether something that's filed under `parents` is under `category`, but only through `gate`.
pub spec fn is_behind(shape: Shape, parents: [Size], gate: Int, category: Size) -> Bool {
  category < gate < shape.parents.size
    and shape.is_under(parents, category)
    and every parent in parents { not can_avoid(shape, parent, gate, category) }
}

// Higher categories have lower numbers, so the first that it's behind is the highest.
pub spec fn gate_of(shape: Shape, parents: [Size], category: Size) -> Int {
  claim result == category or is_behind(shape, parents, result, category)
  claim every gate in 0..shape.parents.size {
    if is_behind(shape, parents, gate, category) { category < result <= gate }
  }

  range_list(0, shape.parents.size).find_where(gate => is_behind(shape, parents, gate, category))
    else category
}

// The items for which every path from `category` goes through `gate`.
pub spec fn amount_behind(shape: Shape, gate: Int, category: Size) -> Int {
  shape.items.sum(item => if is_behind(shape, item.categories, gate, category) {
    item.amount
  } else {
    0
  })
}
