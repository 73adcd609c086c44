// The sum of a category's children's totals, as a sum over a list, which is what std's lemmas need.

import ../shape { Shape }

pub spec fn total_if_child(shape: Shape, child: Int, parent: Size) -> Int {
  if 0 <= child < shape.parents.size and shape.parents[child].has(parent) {
    shape.total_of(shape.items, child)
  } else {
    0
  }
}

pub proof fn children_as_sum(shape: Shape, parent: Size, limit: Int) {
  require 0 <= limit <= shape.parents.size
  claim shape.children_of(parent, limit)
    == range_list(0, limit).sum(child => total_if_child(shape, child, parent))
}
