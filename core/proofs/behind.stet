// Why one pass finds the gates, and why what's behind a gate is counted just as often as the gate.

import ../gates { amount_behind, can_avoid, gate_of, is_behind }
import ../shape { Shape, top }
import ./paths

// A path that doesn't avoid a gate goes through it.
proof fn goes_through(shape: Shape, low: Size, gate: Size, category: Size) {
  decreases low
  claim if shape.is_within(low, category) and not can_avoid(shape, low, gate, category) {
    shape.is_within(low, gate) and shape.is_within(gate, category)
  }

  if low < shape.parents.size {
    prove every parent in shape.parents[low] {
      if shape.is_within(parent, category) and not can_avoid(shape, parent, gate, category) {
        shape.is_within(parent, gate) and shape.is_within(gate, category)
      }
    } by {
      goes_through(shape, parent, gate, category)
    }
  }
}

// The rest of a path that avoids `other`, from the gate upward, avoids it too.
proof fn rest_avoids(shape: Shape, low: Size, gate: Size, other: Size, category: Size) {
  decreases low
  claim if can_avoid(shape, low, other, category) and not can_avoid(shape, low, gate, category) {
    can_avoid(shape, gate, other, category)
  }

  if low < shape.parents.size {
    prove every parent in shape.parents[low] {
      if can_avoid(shape, parent, other, category)
          and not can_avoid(shape, parent, gate, category) {
        can_avoid(shape, gate, other, category)
      }
    } by {
      rest_avoids(shape, parent, gate, other, category)
    }
  }
}

// The way up to a gate can't go through a higher category.
proof fn start_avoids(shape: Shape, low: Size, gate: Size, higher: Size, category: Size) {
  decreases low
  require higher < gate, can_avoid(shape, gate, higher, category)
  claim if shape.is_within(low, gate) { can_avoid(shape, low, higher, category) }

  if low < shape.parents.size {
    prove every parent in shape.parents[low] {
      if shape.is_within(parent, gate) { can_avoid(shape, parent, higher, category) }
    } by {
      start_avoids(shape, parent, gate, higher, category)
    }
  }
}

// What's behind a gate is behind just the higher categories that the gate is behind.
proof fn shares_higher_gates(shape: Shape, parents: [Size], gate: Size, category: Size) {
  require is_behind(shape, parents, gate, category)
  claim shape.is_within(gate, category)
  claim every higher in 0..gate {
    is_behind(shape, parents, higher, category)
      == is_behind(shape, shape.parents[gate], higher, category)
  }

  prove every parent in parents {
    if shape.is_within(parent, category) {
      shape.is_within(parent, gate) and shape.is_within(gate, category)
    }
  } by {
    goes_through(shape, parent, gate, category)
  }

  prove every higher in 0..gate {
    every parent in parents {
      if shape.is_within(parent, category) {
        can_avoid(shape, parent, higher, category) == can_avoid(shape, gate, higher, category)
      }
    }
  } by {
    rest_avoids(shape, parent, gate, higher, category)
    if can_avoid(shape, gate, higher, category) {
      start_avoids(shape, parent, gate, higher, category)
    }
  }
}

// The gate of what's filed in `low` alone.
pub spec fn gate_at(shape: Shape, low: Size, category: Size) -> Int {
  parents = shape.parents.get(low) else return low
  gate = gate_of(shape, parents, category)
  if gate == category { low } else { gate }
}

// What's behind a category has that category's gate.
pub proof fn has_same_gate(shape: Shape, parents: [Size], gate: Size, category: Size) {
  require is_behind(shape, parents, gate, category)
  claim shape.is_within(gate, category)
  claim gate_of(shape, parents, category) == gate_at(shape, gate, category)

  shares_higher_gates(shape, parents, gate, category)
}

proof fn gate_at_is_gate(shape: Shape, low: Size, category: Size) {
  require low < shape.parents.size, shape.is_within(low, category)
  claim gate_at(shape, low, category) == gate_of(shape, [low], category)

  if low != category { has_same_gate(shape, [low], low, category) }
}

// Whether each of these parents that's within the category has this gate.
pub spec fn all_lead_to(shape: Shape, parents: [Size], gate: Int, category: Size) -> Bool {
  every parent in parents {
    if shape.is_within(parent, category) { gate_at(shape, parent, category) == gate }
  }
}

// Something has a gate below the category just if all its parents lead to it.
proof fn parents_decide(shape: Shape, parents: [Size], gate: Size, category: Size) {
  require every parent in parents { parent < shape.parents.size }
  require gate != category
  claim (gate_of(shape, parents, category) == gate)
    == (shape.is_under(parents, category) and all_lead_to(shape, parents, gate, category))

  prove every parent in parents {
    if shape.is_within(parent, category) {
      gate_at(shape, parent, category) == gate_of(shape, [parent], category)
    }
  } by {
    gate_at_is_gate(shape, parent, category)
  }

  if gate_of(shape, parents, category) == gate {
    has_same_gate(shape, parents, gate, category)
    prove every parent in parents {
      if shape.is_within(parent, category) { gate_at(shape, parent, category) == gate }
    } by {
      has_same_gate(shape, [parent], gate, category)
    }
  }
}

pub proof fn parents_decide_all(shape: Shape, parents: [Size], category: Size) {
  require every parent in parents { parent < shape.parents.size }
  claim gate_of(shape, parents, category) == category
    or all_lead_to(shape, parents, gate_of(shape, parents, category), category)
  claim every gate: Size {
    if shape.is_under(parents, category) and all_lead_to(shape, parents, gate, category) {
      gate_of(shape, parents, category) == gate
    }
  }

  prove every gate: Size {
    gate == category
      or (gate_of(shape, parents, category) == gate)
        == (shape.is_under(parents, category) and all_lead_to(shape, parents, gate, category))
  } by {
    if gate != category { parents_decide(shape, parents, gate, category) }
  }
}

pub proof fn has_one_parent(shape: Shape, parents: [Size], category: Size) {
  require parents.size == 1, parents[0] < shape.parents.size, shape.is_within(parents[0], category)
  claim gate_of(shape, parents, category) == gate_at(shape, parents[0], category)

  gate_at_is_gate(shape, parents[0], category)
}

proof fn child_is_above_gate(shape: Shape, low: Size, gate: Size, child: Size, category: Size) {
  decreases low
  require shape.is_child(child, category), category < gate
  claim if shape.is_within(low, child) and not can_avoid(shape, low, gate, category) {
    shape.is_within(gate, child)
  }

  if low < shape.parents.size {
    prove every parent in shape.parents[low] {
      if shape.is_within(parent, child) and not can_avoid(shape, parent, gate, category) {
        shape.is_within(gate, child)
      }
    } by {
      child_is_above_gate(shape, parent, gate, child, category)
    }
  }
}

// What's behind a gate is in just the children that have the gate, and so is counted as often.
pub proof fn is_counted_alike(shape: Shape, parents: [Size], gate: Size, category: Size) {
  require is_behind(shape, parents, gate, category)
  claim not parents.has(category)
  claim every child in 0..shape.parents.size {
    if shape.is_child(child, category) {
      shape.is_under(parents, child) == shape.is_within(gate, child)
    }
  }

  claim shape.times_counted(parents, category) == shape.times_counted(shape.parents[gate], category)

  prove every child in 0..shape.parents.size {
    every parent in parents {
      if shape.is_within(gate, child) and shape.is_within(parent, category) {
        shape.is_within(parent, child)
      }
    }
  } by {
    goes_through(shape, parent, gate, category)
    paths.join(shape, parent, gate, child)
  }

  prove every child in 0..shape.parents.size {
    every parent in parents {
      if shape.is_child(child, category) and shape.is_within(parent, child) {
        shape.is_within(gate, child)
      }
    }
  } by {
    child_is_above_gate(shape, parent, gate, child, category)
  }

  sum_differs_at(
    range_list(0, shape.parents.size),
    gate,
    child => Int(shape.is_child(child, category) and shape.is_under(parents, child)),
    child => Int(shape.is_child(child, category) and shape.is_under(shape.parents[gate], child)),
  )
}

// If the top can only reach something through a gate, the same goes for a category above the gate.
proof fn seen_from_top(shape: Shape, low: Size, gate: Size, category: Size) {
  decreases low
  require category < gate, low < shape.parents.size
  claim if shape.is_only_within(low, gate) { not can_avoid(shape, low, gate, category) }

  prove every parent in shape.parents[low] {
    if shape.is_only_within(parent, gate) { not can_avoid(shape, parent, gate, category) }
  } by {
    seen_from_top(shape, parent, gate, category)
  }
}

// So the paths from what's behind no lower category don't all meet below this one.
pub proof fn paths_meet_above(shape: Shape, parents: [Size], meeting: Size, category: Size) {
  require every parent in parents { parent < shape.parents.size }
  require shape.is_under(parents, category), gate_of(shape, parents, category) == category
  require meeting < shape.parents.size, shape.is_only_under(parents, meeting)
  claim meeting <= category

  if category < meeting {
    prove every parent in parents { not can_avoid(shape, parent, meeting, category) } by {
      seen_from_top(shape, parent, meeting, category)
    }
  }
}

pub proof fn whole_has_exclusive_amounts(shape: Shape, gate: Size) {
  require top < gate < shape.parents.size
  claim amount_behind(shape, gate, top) == shape.exclusive_of(shape.items, gate)

  paths.all_is_within_top(shape)
  prove every low in 0..shape.parents.size {
    shape.is_only_within(low, gate) == not can_avoid(shape, low, gate, top)
  }
}
