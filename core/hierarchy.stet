// Checks the caller's categories and items, and numbers them.

import graph
import ../rollup { Category, Item, Problem }
import ./order { parents_first }
import ./shape { FiledItem, Shape, top }

pub type Hierarchy {
  pub readonly shape: Shape,
  // Each category's number, in the order that the categories were given.
  pub readonly numbers: Map<Text, Size>,
  // Each number's name. The top has none, so its text is empty.
  pub readonly names: List<Text>,
  // An item's number is its position in the caller's list.
  pub readonly item_names: List<Text>,
  // What's directly under each category, in the order that it was given.
  pub readonly children: List<List<Size>>,
  pub readonly items: List<List<Size>>,
}

pub fn Hierarchy.new(categories: [Category], items: [Item]) -> Hierarchy fails Problem {
  var numbers = Map<Text, Size>(), names: List<Text> = [""], parents: List<List<Size>> = [[]]

  // This fixes the order of the keys. Each gets its real number below, before a child looks it up.
  for category in categories { numbers[category.name] = top }
  for position in sorted_positions(categories) {
    category = categories[position]
    numbers[category.name] = names.size
    names.push(category.name)
    parents.push(distinct_or_top(category.parents.map(parent => numbers[parent])))
  }

  shape = Shape { parents, items: file_items(items, numbers) }
  Hierarchy {
    shape,
    numbers,
    names,
    item_names: items.map(item => item.name),
    children: children_by_category(shape, numbers.values()),
    items: items_by_category(shape),
  }
}

// Returns the positions of the categories, with each one after those of its parents.
fn sorted_positions(categories: [Category]) -> List<Size> fails Problem {
  var positions = Map<Str, Int>(), links = List<(Int, Int)>()
  for position, category in categories {
    if positions.put(category.name, position) is not none {
      fail :duplicate_category(category.name)
    }
  }

  for position, category in categories {
    for parent in category.parents {
      parent_position =
        positions.get(parent) else fail :unknown_parent(category: category.name, parent: parent)
      links.push((position, parent_position))
    }
  }

  upward = graph.Graph.from_edges(categories.size, links) else fail :too_many_categories
  parents_first(upward) catch found {
    fail :category_loop(found.nodes.map(position => categories[position].name))
  }
}

fn file_items(items: [Item], numbers: Map<Text, Size>) -> List<FiledItem> fails Problem {
  var names = Set<Str>(), filed = List<FiledItem>()
  for item in items {
    // Two entries for one product would be counted twice, which is what the caller wants to avoid.
    if not names.add(item.name) { fail :duplicate_item(item.name) }

    var categories = List<Size>()
    for name in item.categories {
      number = numbers.get(name) else fail :unknown_category(item: item.name, category: name)
      categories.push(number)
    }

    filed.push(FiledItem { amount: item.amount, categories: distinct_or_top(categories) })
  }

  filed
}

// Naming a parent twice means the same as naming it once.
fn distinct_or_top(take parents: List<Size>) -> List<Size> {
  if parents.is_empty() { return [top] }
  parents.sort()
  parents.dedup()
  parents
}

fn children_by_category(shape: Shape, given_order: [Size]) -> List<List<Size>> {
  var children = List.filled(shape.parents.size, List<Size>())
  for child in given_order {
    for parent in shape.parents[child] { children[parent].push(child) }
  }

  children
}

fn items_by_category(shape: Shape) -> List<List<Size>> {
  var items = List.filled(shape.parents.size, List<Size>())
  for number, item in shape.items {
    for category in item.categories { items[category].push(number) }
  }

  items
}
