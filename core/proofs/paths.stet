// Facts about the paths that lead up from a category.

import ../shape { Shape }

pub proof fn join(shape: Shape, low: Size, middle: Size, high: Size) {
  decreases low
  require shape.is_within(middle, high)
  claim if shape.is_within(low, middle) { shape.is_within(low, high) }

  if low < shape.parents.size {
    prove every parent in shape.parents[low] {
      if shape.is_within(parent, middle) { shape.is_within(parent, high) }
    } by {
      join(shape, parent, middle, high)
    }
  }
}
