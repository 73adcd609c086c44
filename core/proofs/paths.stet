// Facts about the paths that lead up from a category.

import ../shape { Shape }

pub proof fn join(shape: Shape, low: Size, middle: Size, high: Size) {
  decreases low
  require shape.is_within(middle, high)
  claim if shape.is_within(low, middle) { shape.is_within(low, high) }

  if low < shape.parents.size {
    prove every parent in shape.parents[low] {
      if shape.is_within(parent, middle) { shape.is_within(parent, high) }
    } by {
      join(shape, parent, middle, high)
    }
  }
}

// There's always some path, so what can't be avoided can be reached.
pub proof fn unavoidable_is_reached(shape: Shape, low: Size, high: Size) {
  decreases low
  claim if shape.is_only_within(low, high) { shape.is_within(low, high) }

  if 0 < low < shape.parents.size { unavoidable_is_reached(shape, shape.parents[low][0], high) }
}

// Every path from `low` goes through `gate`, so `other` is on the way there or else is above it.
pub proof fn through_gate(shape: Shape, low: Size, gate: Size, other: Size) {
  decreases low
  claim if shape.is_only_within(low, gate) and shape.is_within(low, other) {
    if other >= gate { shape.is_only_within(other, gate) } else { shape.is_within(gate, other) }
  }

  if low < shape.parents.size {
    prove every parent in shape.parents[low] {
      if shape.is_only_within(parent, gate) and shape.is_within(parent, other) {
        if other >= gate { shape.is_only_within(other, gate) } else { shape.is_within(gate, other) }
      }
    } by {
      through_gate(shape, parent, gate, other)
    }
  }
}

pub proof fn join_unavoidable(shape: Shape, low: Size, middle: Size, high: Size) {
  decreases low
  require shape.is_only_within(middle, high)
  claim if shape.is_only_within(low, middle) { shape.is_only_within(low, high) }

  if low < shape.parents.size {
    prove every parent in shape.parents[low] {
      if shape.is_only_within(parent, middle) { shape.is_only_within(parent, high) }
    } by {
      join_unavoidable(shape, parent, middle, high)
    }
  }
}

// A path up to `high` begins there, or else its last link is from one of the children of `high`.
pub proof fn enters_by_child(shape: Shape, low: Size, high: Size) {
  decreases low
  claim if shape.is_within(low, high) and low != high {
    any child in 0..shape.parents.size {
      shape.is_child(child, high) and shape.is_within(low, child)
    }
  }

  if low < shape.parents.size {
    prove every parent in shape.parents[low] {
      if shape.is_within(parent, high) and parent != high {
        any child in 0..shape.parents.size {
          shape.is_child(child, high) and shape.is_within(parent, child)
        }
      }
    } by {
      enters_by_child(shape, parent, high)
    }
  }
}
