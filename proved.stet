// What must never happen to a user's totals, stated without the rules for working them out. This
// file is only here for its proofs, and the package's users can't import it.

import ./core/given { is_in, items_that_meet, total_in }
import ./core/hierarchy { Hierarchy }
import ./core/proofs/named
import ./core/shape { Shape }
import ./rollup { Category, Item, Rollup }

// The whole that a caller gets is the plain sum of the items that it gave.
pub proof fn whole_is_what_was_given(categories: [Category], items: [Item]) {
  claim if Rollup.new(categories, items) returns totals {
    totals.whole().total == items.sum(item => item.amount)
  }
}

// Unless there are negative amounts, a category has at least as much as any item that's filed in
// it.
pub proof fn no_item_is_lost(categories: [Category], items: [Item], item: Item, name: Text) {
  require every each in items { each.amount >= 0 }
  require items.has(item), item.categories.has(name)
  claim if Rollup.new(categories, items) returns totals {
    totals.figures(name) is some(figures) and figures.total >= item.amount
  }

  if items.find(item) is some(at) { prove total_in(categories, items, name) >= item.amount }
}

// It also has at least as much as any of its children, however deep they are.
pub proof fn no_child_is_lost(categories: [Category], items: [Item], child: Category, name: Text) {
  require every each in items { each.amount >= 0 }
  require categories.has(child), child.parents.has(name)
  claim if Rollup.new(categories, items) returns totals {
    totals.figures(name) is some(above)
      and totals.figures(child.name) is some(below)
      and above.total >= below.total
  }

  if Hierarchy.new(categories, items) returns hierarchy {
    prove every item in items {
      if is_in(categories, item.categories, child.name) { is_in(categories, item.categories, name) }
    } by {
      named.parent_has_it_too(hierarchy, categories, items, item.categories, child, name)
    }

    prove total_in(categories, items, name) >= total_in(categories, items, child.name)
  }
}

// Narrowing to some categories and to everything else splits the whole in two.
pub proof fn narrowing_loses_nothing(categories: [Category], items: [Item], names: [Text]) {
  require not names.is_empty()
  claim if Rollup.new(categories, items) returns totals
      and totals.narrow(any_of: names) returns inside
      and totals.narrow(without: names) returns outside {
    inside.whole().total + outside.whole().total == totals.whole().total
  }

  prove total_in(categories, items_that_meet(categories, items, names, [], []), none)
      + total_in(categories, items_that_meet(categories, items, [], [], names), none)
    == total_in(categories, items, none)
}

// Unless there are negative amounts, no category seems to hold more than there is.
pub proof fn nothing_is_inflated(shape: Shape, category: Size) {
  require every item in shape.items { item.amount >= 0 }
  claim 0
    <= shape.exclusive_of(shape.items, category)
    <= shape.total_of(shape.items, category)
    <= shape.items.sum(item => item.amount)

  prove every each in 0..shape.parents.size {
    if shape.is_only_within(each, category) { shape.is_within(each, category) }
  }
}
