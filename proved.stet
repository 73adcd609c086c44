// What must never happen to a user's totals, stated without the rules for working them out. This
// file is only here for its proofs, and the package's users can't import it.

import ./core/shape { Shape, top }

// Nothing is lost or made up: the whole hierarchy's total is the plain sum of the items.
pub proof fn whole_has_every_item(shape: Shape) {
  claim shape.total_of(shape.items, top) == shape.items.sum(item => item.amount)

  prove every category in 0..shape.parents.size { shape.is_within(category, top) }
}

// Unless there are negative amounts, no category seems to hold more than there is.
pub proof fn nothing_is_inflated(shape: Shape, category: Size) {
  require every item in shape.items { item.amount >= 0 }
  claim 0
    <= shape.exclusive_of(shape.items, category)
    <= shape.total_of(shape.items, category)
    <= shape.items.sum(item => item.amount)

  prove every each in 0..shape.parents.size {
    if shape.is_only_within(each, category) { shape.is_within(each, category) }
  }
}
