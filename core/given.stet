// The rules, in terms of the names that the caller gave. These definitions are never compiled, and
// know nothing of how the package numbers things or adds them up.

import ../rollup { Category, Figures, Item, Problem }
import ./figures { fits }

pub spec fn has_category(categories: [Category], name: Str) -> Bool {
  any category in categories { category.name == name }
}

pub spec fn has_parent(categories: [Category], name: Str, parent: Str) -> Bool {
  any category in categories { category.name == name and category.parents.has(parent) }
}

// Whether each of these is under the next, the last is under the first, and none is named twice.
pub spec fn is_loop(categories: [Category], names: [Text]) -> Bool {
  names.size > 0
    and (every at in 1..names.size { has_parent(categories, names[at - 1], names[at]) })
    and has_parent(categories, names[names.size - 1], names[0])
    and names.all_distinct(name => name)
}

// Whether the input really has this problem with its names or its links.
pub spec fn has_flaw(categories: [Category], items: [Item], problem: Problem) -> Bool {
  match problem {
    :category_loop(names) => is_loop(categories, names)
    :duplicate_category(name) => any j in 0..categories.size {
      categories[j].name == name and any i in 0..j { categories[i].name == name }
    }
    :duplicate_item(name) => any j in 0..items.size {
      items[j].name == name and any i in 0..j { items[i].name == name }
    }
    :unknown_parent(name, parent) =>
      has_parent(categories, name, parent) and not has_category(categories, parent)
    :unknown_category(name, category) => (any item in items {
      item.name == name and item.categories.has(category)
    }) and not has_category(categories, category)
    :too_many_categories =>
      categories.size > 1 << 30 or categories.sum(category => category.parents.size) > 1 << 30
    :overflow(_) => false
  }
}

// Whether no name is used twice, and every name that's referred to is a category's.
pub spec fn has_good_names(categories: [Category], items: [Item]) -> Bool {
  categories.all_distinct(category => category.name)
    and items.all_distinct(item => item.name)
    and (every category in categories {
      every parent in category.parents { has_category(categories, parent) }
    })
    and every item in items {
      every name in item.categories { has_category(categories, name) }
    }
}

// Whether some path of at most `steps` links leads up from `name` to `ancestor`. Without a loop, no
// path has more links than there are categories.
pub spec fn can_reach(categories: [Category], name: Str, ancestor: Str, steps: Int) -> Bool {
  decreases max(steps, 0)

  if name == ancestor { return true }
  steps > 0 and any category in categories {
    category.name == name
      and any parent in category.parents { can_reach(categories, parent, ancestor, steps - 1) }
  }
}

// Whether every path up from `name` comes to `ancestor`, within `steps` links.
pub spec fn must_reach(categories: [Category], name: Str, ancestor: Str, steps: Int) -> Bool {
  decreases max(steps, 0)

  if name == ancestor { return true }
  steps > 0 and any category in categories {
    category.name == name
      and not category.parents.is_empty()
      and every parent in category.parents { must_reach(categories, parent, ancestor, steps - 1) }
  }
}

// These ask about something that's filed under `parents`. A place is a category's name, or none for
// the whole hierarchy.

pub spec fn is_directly_in(parents: [Text], place: Text?) -> Bool {
  name = place else return parents.is_empty()
  parents.has(name)
}

pub spec fn is_in(categories: [Category], parents: [Text], place: Text?) -> Bool {
  name = place else return true
  any parent in parents { can_reach(categories, parent, name, categories.size) }
}

pub spec fn is_only_in(categories: [Category], parents: [Text], place: Text?) -> Bool {
  name = place else return true
  not parents.is_empty()
    and every parent in parents { must_reach(categories, parent, name, categories.size) }
}

// Whether an item meets the conditions of a narrowing.
pub spec fn meets(
  categories: [Category],
  item: Item,
  any_of: [Text],
  all_of: [Text],
  without: [Text],
) -> Bool {
  (any_of.is_empty() or any name in any_of { is_in(categories, item.categories, name) })
    and (every name in all_of { is_in(categories, item.categories, name) })
    and every name in without { not is_in(categories, item.categories, name) }
}

pub spec fn items_that_meet(
  categories: [Category],
  items: [Item],
  any_of: [Text],
  all_of: [Text],
  without: [Text],
) -> List<Item> {
  items.filter(item => meets(categories, item, any_of, all_of, without))
}

// Each sum takes an item once from the caller's list, or not at all.

pub spec fn total_in(categories: [Category], items: [Item], place: Text?) -> Int {
  items.sum(item => if is_in(categories, item.categories, place) { item.amount } else { 0 })
}

pub spec fn exclusive_in(categories: [Category], items: [Item], place: Text?) -> Int {
  items.sum(item => if is_only_in(categories, item.categories, place) { item.amount } else { 0 })
}

pub spec fn own_in(items: [Item], place: Text?) -> Int {
  items.sum(item => if is_directly_in(item.categories, place) { item.amount } else { 0 })
}

pub spec fn children_in(categories: [Category], items: [Item], place: Text?) -> Int {
  categories.sum(child => if is_directly_in(child.parents, place) {
    total_in(categories, items, child.name)
  } else {
    0
  })
}

pub spec fn are_figures_of(
  figures: Figures,
  categories: [Category],
  items: [Item],
  place: Text?,
) -> Bool {
  figures.total == total_in(categories, items, place)
    and figures.exclusive == exclusive_in(categories, items, place)
    and figures.own == own_in(items, place)
    and figures.children == children_in(categories, items, place)
    and figures.own + figures.children - figures.overlap == figures.total
}

// Whether there's such a place, and one of its exact figures is outside an Int's range.
pub spec fn is_too_large(categories: [Category], items: [Item], place: Text?) -> Bool {
  if place is some(name) and not has_category(categories, name) { return false }
  total = total_in(categories, items, place)
  own = own_in(items, place)
  children = children_in(categories, items, place)
  not (fits(total)
    and fits(exclusive_in(categories, items, place))
    and fits(own)
    and fits(children)
    and fits(own + children - total))
}
