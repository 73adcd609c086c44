// Why the items that a figure counts add up to that figure.

import ../shape { Shape }
import ../under { amount_at, counts_toward, numbers_where }

pub proof fn counted_items_add_up(shape: Shape, category: Size, only_exclusive: Bool) {
  claim numbers_where(
    shape.items.size,
    item => counts_toward(shape, item, category, only_exclusive),
  ).sum(item => amount_at(shape, item))
    == if only_exclusive {
      shape.exclusive_of(shape.items, category)
    } else {
      shape.total_of(shape.items, category)
    }

  filter_sum(
    range_list(0, shape.items.size),
    item => counts_toward(shape, item, category, only_exclusive),
    item => amount_at(shape, item),
  )
}
