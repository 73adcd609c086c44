// Facts about the paths that lead up from a category.

import ../shape { Shape, top }

// Every path up from a category ends at the top.
pub proof fn all_is_within_top(shape: Shape) {
  claim every category in 0..shape.parents.size { shape.is_within(category, top) }
  claim every category in 0..shape.parents.size { shape.is_only_within(category, top) }
}

pub proof fn join(shape: Shape, low: Size, middle: Size, high: Size) {
  decreases low
  require shape.is_within(middle, high)
  claim if shape.is_within(low, middle) { shape.is_within(low, high) }

  if low < shape.parents.size {
    prove every parent in shape.parents[low] {
      if shape.is_within(parent, middle) { shape.is_within(parent, high) }
    } by {
      join(shape, parent, middle, high)
    }
  }
}

// A path up to `high` begins there, or else its last link is from one of the children of `high`.
pub proof fn enters_by_child(shape: Shape, low: Size, high: Size) {
  decreases low
  claim if shape.is_within(low, high) and low != high {
    any child in 0..shape.parents.size {
      shape.is_child(child, high) and shape.is_within(low, child)
    }
  }

  if low < shape.parents.size {
    prove every parent in shape.parents[low] {
      if shape.is_within(parent, high) and parent != high {
        any child in 0..shape.parents.size {
          shape.is_child(child, high) and shape.is_within(parent, child)
        }
      }
    } by {
      enters_by_child(shape, parent, high)
    }
  }
}
