// Finds which branch each item belongs to, as seen from one category above it.
//
// Something is behind a category if every path down to it from the one that's being explained goes
// through that category. Its gate is the highest category that it's behind, or if there's none, the
// explained category itself. Links and filings from outside play no part.
//
// A gate is close to the meeting that climb.stet finds, but neither can do the other's job. A
// meeting is the lowest category on every path from the top, where the sums can stop tracking a
// shared part. A gate is the highest on every path from the explained category, and so the largest
// branch that can stand for an item in its explanation. Filing a mug in a sale outside the store
// moves its meeting to the top, but as seen from the store, its gate is still the mugs.

import ./hierarchy { Hierarchy }
import ./proofs/behind { all_lead_to, gate_at }
import ./proofs/search { are_all_within }
import ./shape { Shape, are_distinct, top }

// The items that may be repeated in the explained category. An item that's in one category can only
// be repeated along with a shared branch, so it's left out unless its gate is one.
pub data GatedItems {
  // By their gates, which are below the explained category.
  behind_branch: Map<Size, List<Size>>,
  // Those that are behind no branch, so that their gate is the explained category itself.
  behind_none: List<Size>,
}

// Groups the items under `category` by their gates, in the order that `within` comes to them.
pub fn items_by_gate(hierarchy: Hierarchy, within: [Size], category: Size) -> GatedItems {
  proved require are_all_within(hierarchy.shape, within, category)
  claim never panics
  claim every gate: Size {
    are_items_of(hierarchy.shape, result.at(gate, category), gate, category)
  }

  shape = hierarchy.shape
  gates = gates_of(shape, within, category)
  var gated = GatedItems { behind_branch: Map(), behind_none: [] }, seen = Set<Size>()
  for done, below in within {
    invariant are_grouped_so_far(shape, gated, seen, within[..done], [], category)

    gate = gates[below]
    is_shared = gate != category and shape.parents[gate].size > 1
    items = hierarchy.items[below]
    for at, number in items {
      invariant are_grouped_so_far(shape, gated, seen, within[..done], items[..at], category)

      filed = shape.items[number].categories
      prove filed.has(below) and shape.is_under(filed, category)
      if filed.size == 1 {
        proof behind.has_one_parent(shape, filed, category)
        prove not is_in_any(shape, number, within[..done]) and not items[..at].has(number)
        if is_shared { gated.behind_branch.get_or_insert(gate, []).push(number) }
      } else if seen.add(number) {
        common = common_gate(shape, gates, filed, category)
        if common == category {
          gated.behind_none.push(number)
        } else {
          gated.behind_branch.get_or_insert(common, []).push(number)
        }
      }
    }
  }

  gated
}

// Returns the gate of what's filed in each of these categories alone.
fn gates_of(shape: Shape, within: [Size], category: Size) -> Map<Size, Size> {
  proved require are_all_within(shape, within, category)
  claim never panics
  claim are_gates(shape, result, category) and every each in within { result.has(each) }

  var gates = Map<Size, Size>()
  gates.reserve(within.size)

  // Parents have lower numbers, so they come first.
  in_order = within.sorted()
  for done, below in in_order {
    invariant are_gates(shape, gates, category)
    invariant every each in in_order[..done] { gates.has(each) }

    gate = common_gate(shape, gates, shape.parents[below], category)
    gates[below] = if gate == category { below } else { gate }
  }

  gates
}

// Returns the gate that all these parents lead to, or else `category`. Those outside it have none.
fn common_gate(shape: Shape, gates: Map<Size, Size>, parents: [Size], category: Size) -> Size {
  proved require are_gates(shape, gates, category)
  proved require every parent in parents {
    parent < shape.parents.size and (gates.has(parent) or not shape.is_within(parent, category))
  }

  claim result == gate_of(shape, parents, category)

  proof behind.parents_decide_all(shape, parents, category)
  var common: Size? = none
  for done, parent in parents {
    invariant if common is some(other) {
      shape.is_under(parents[..done], category)
        and all_lead_to(shape, parents[..done], other, category)
    } else {
      not shape.is_under(parents[..done], category)
    }

    gate = gates.get(parent) else continue
    if common is some(other) and other != gate { return category }
    common = gate
  }

  common else category
}

// The claims are written in terms of these definitions, which are never compiled.

// Whether some path leads up from `low` to `category` without going through `gate`.
pub spec fn can_avoid(shape: Shape, low: Int, gate: Int, category: Size) -> Bool {
  decreases max(low, 0)

  claim if result { shape.is_within(low, category) }

  if low == gate { return false }
  if low == category { return true }
  top < low < shape.parents.size
    and any parent in shape.parents[low] { can_avoid(shape, parent, gate, category) }
}

// Whether something that's filed under `parents` is under `category`, but only through `gate`.
pub spec fn is_behind(shape: Shape, parents: [Size], gate: Int, category: Size) -> Bool {
  category < gate < shape.parents.size
    and shape.is_under(parents, category)
    and every parent in parents { not can_avoid(shape, parent, gate, category) }
}

// Higher categories have lower numbers, so the first that it's behind is the highest.
pub spec fn gate_of(shape: Shape, parents: [Size], category: Size) -> Int {
  claim result == category or is_behind(shape, parents, result, category)
  claim every gate in 0..shape.parents.size {
    if is_behind(shape, parents, gate, category) { category < result <= gate }
  }

  range_list(0, shape.parents.size).find_where(gate => is_behind(shape, parents, gate, category))
    else category
}

// The items for which every path from `category` goes through `gate`.
pub spec fn amount_behind(shape: Shape, gate: Int, category: Size) -> Int {
  shape.items.sum(item => if is_behind(shape, item.categories, gate, category) {
    item.amount
  } else {
    0
  })
}

// Whether an item is under `category` and has this gate, and is shared or has a shared branch as
// that gate.
pub spec fn may_repeat_at(shape: Shape, number: Int, gate: Size, category: Size) -> Bool {
  item = shape.items.get(number) else return false
  shape.is_under(item.categories, category)
    and gate_of(shape, item.categories, category) == gate
    and (item.categories.size > 1 or (gate != category and shape.parents[gate].size > 1))
}

pub spec fn GatedItems.at(self, gate: Size, category: Size) -> [Size] {
  if gate == category { @behind_none } else { @behind_branch.get(gate) else [] }
}

pub spec fn are_items_of(shape: Shape, items: [Size], gate: Size, category: Size) -> Bool {
  are_distinct(items) and every number: Size {
    items.has(number) == may_repeat_at(shape, number, gate, category)
  }
}

spec fn is_in_any(shape: Shape, number: Size, categories: [Size]) -> Bool {
  number < shape.items.size
    and any category in categories { shape.items[number].categories.has(category) }
}

// Whether just the items of the categories that are `done`, and some `more`, have been grouped.
spec fn are_grouped_so_far(
  shape: Shape,
  gated: GatedItems,
  seen: Set<Size>,
  done: [Size],
  more: [Size],
  category: Size,
) -> Bool {
  (every number: Size {
    seen.has(number)
      == (number < shape.items.size
        and shape.items[number].categories.size > 1
        and (is_in_any(shape, number, done) or more.has(number)))
  })
    and every gate: Size {
      are_distinct(gated.at(gate, category)) and every number: Size {
        gated.at(gate, category).has(number)
          == (may_repeat_at(shape, number, gate, category)
            and (is_in_any(shape, number, done) or more.has(number)))
      }
    }
}

spec fn are_gates(shape: Shape, gates: Map<Size, Size>, category: Size) -> Bool {
  every low, gate in gates {
    low < shape.parents.size
      and gate < shape.parents.size
      and shape.is_within(low, category)
      and gate == gate_at(shape, low, category)
  }
}
