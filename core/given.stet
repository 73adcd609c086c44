// The rules, in terms of the names that the caller gave. These definitions are never compiled, and
// know nothing of how the package numbers things or adds them up.

import ../rollup { Category, Item, Problem }

pub spec fn has_category(categories: [Category], name: Str) -> Bool {
  any category in categories { category.name == name }
}

pub spec fn has_parent(categories: [Category], name: Str, parent: Str) -> Bool {
  any category in categories { category.name == name and category.parents.has(parent) }
}

// Whether each of these is under the next, the last is under the first, and none is named twice.
pub spec fn is_loop(categories: [Category], names: [Text]) -> Bool {
  names.size > 0
    and (every at in 1..names.size { has_parent(categories, names[at - 1], names[at]) })
    and has_parent(categories, names[names.size - 1], names[0])
    and names.all_distinct(name => name)
}

// Whether the input really has this problem with its names or its links.
pub spec fn has_flaw(categories: [Category], items: [Item], problem: Problem) -> Bool {
  match problem {
    :category_loop(names) => is_loop(categories, names)
    :duplicate_category(name) => any j in 0..categories.size {
      categories[j].name == name and any i in 0..j { categories[i].name == name }
    }
    :duplicate_item(name) => any j in 0..items.size {
      items[j].name == name and any i in 0..j { items[i].name == name }
    }
    :unknown_parent(name, parent) =>
      has_parent(categories, name, parent) and not has_category(categories, parent)
    :unknown_category(name, category) => (any item in items {
      item.name == name and item.categories.has(category)
    }) and not has_category(categories, category)
    :too_many_categories =>
      categories.size > 1 << 30 or categories.sum(category => category.parents.size) > 1 << 30
    :overflow(_) => false
  }
}

// Whether no name is used twice, and every name that's referred to is a category's.
pub spec fn has_good_names(categories: [Category], items: [Item]) -> Bool {
  categories.all_distinct(category => category.name)
    and items.all_distinct(item => item.name)
    and (every category in categories {
      every parent in category.parents { has_category(categories, parent) }
    })
    and every item in items {
      every name in item.categories { has_category(categories, name) }
    }
}
