// Totals a hierarchy whose categories and items may sit under several parents. An item counts once
// toward every category above it, however many paths lead there.

pub module

import ./core/hierarchy { Hierarchy }

// A category with no parents is at the top level. Its parents may come later in the list.
pub data Category { name: Text, parents: List<Text> = [] }

// An item that's in no category counts only toward the whole hierarchy.
pub data Item { name: Text, amount: Int, categories: List<Text> }

pub type Problem =
  // Each of these categories is under the next, and the last is under the first.
  | category_loop(List<Text>)
  | duplicate_category(Text)
  | duplicate_item(Text)
  | unknown_parent(category: Text, parent: Text)
  | unknown_category(item: Text, category: Text)
  // There are more than 2^30 categories, or links between them.
  | too_many_categories

Problem is Shown {
  fn text(self) -> Text {
    match self {
      :category_loop(names) => {
        chain = (names + names.first_items(1)).map(name => "'{name}'").join(" is under ")
        "the categories form a loop: {chain}"
      }
      :duplicate_category(name) => "there are two categories named '{name}'"
      :duplicate_item(name) => "there are two items named '{name}'"
      :unknown_parent(category, parent) =>
        "the category '{category}' is under '{parent}', which isn't a category"
      :unknown_category(item, category) =>
        "the item '{item}' is under '{category}', which isn't a category"
      :too_many_categories => "there are more than 2^30 categories, or links between them"
    }
  }
}

// A hierarchy that has been checked and totaled. It doesn't change once it's made.
pub type Rollup { hierarchy: Hierarchy }

pub fn Rollup.new(categories: [Category], items: [Item]) -> Rollup fails Problem {
  Rollup { hierarchy: Hierarchy.new(categories, items) }
}
