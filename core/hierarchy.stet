// Checks the caller's categories and items, and numbers them.

part proofs/hierarchy

import graph { Graph }
import ../rollup { Category, Item, Problem }
import ./given { has_category, has_flaw, has_good_names, has_parent, is_loop }
import ./order { are_parents_first, is_link, is_ring, parents_first }
import ./shape { FiledItem, Shape, are_distinct, top }

pub type Hierarchy {
  pub readonly shape: Shape,
  // Each category's number, in the order that the categories were given.
  pub readonly numbers: Map<Text, Size>,
  // Each number's name. The top has none, so its text is empty.
  pub readonly names: List<Text>,
  // An item's number is its position in the caller's list.
  pub readonly item_names: List<Text>,
  // What's directly under each category, in the order that it was given.
  pub readonly children: List<List<Size>>,
  pub readonly items: List<List<Size>>,
}

pub fn Hierarchy.new(categories: [Category], items: [Item]) -> Hierarchy fails Problem {
  claim if fails problem { has_flaw(categories, items, problem) }
  claim if succeeds { has_good_names(categories, items) }

  order = sorted_positions(categories)
  var numbers = Map<Text, Size>(), names: List<Text> = [""], parents: List<List<Size>> = [[]]

  // This fixes the order of the keys. Each gets its real number below, before a child looks it up.
  for category in categories { numbers[category.name] = top }
  for position in order {
    invariant has_keys(numbers, categories)

    category = categories[position]
    numbers[category.name] = names.size
    names.push(category.name)
    parents.push(distinct_or_top(category.parents.map(parent => numbers[parent])))
  }

  shape = Shape { parents, items: file_items(items, numbers) }
  Hierarchy {
    shape,
    numbers,
    names,
    item_names: items.map(item => item.name),
    children: children_by_category(shape, numbers.values()),
    items: items_by_category(shape),
  }
}

// Returns the positions of the categories, with each one after those of its parents.
fn sorted_positions(categories: [Category]) -> List<Size> fails Problem {
  claim if fails problem { has_flaw(categories, [], problem) }
  claim if succeeds { categories.all_distinct(category => category.name) }
  claim if succeeds { is_sorted_order(categories, result) }

  upward = upward_graph(categories)
  order = parents_first(upward) catch found {
    names = found.nodes.map(position => categories[position].name)
    proof ring_is_loop(categories, upward, found.nodes, names)
    fail :category_loop(names)
  }

  proof order_is_sorted(categories, upward, order)
  order
}

// Returns a graph with an edge from each category's position to each of its parents'.
fn upward_graph(categories: [Category]) -> Graph fails Problem {
  claim if fails problem { has_flaw(categories, [], problem) }
  claim if succeeds { categories.all_distinct(category => category.name) }
  claim if succeeds { has_same_links(categories, result) }

  positions = positions_by_name(categories)
  var links = List<(Int, Int)>()
  for position, category in categories {
    invariant links.size == categories[..position].sum(each => each.parents.size)
    invariant are_real_links(categories, links)
    invariant every child in 0..position {
      every parent in categories[child].parents {
        positions.get(parent) is some(at) and links.has((child, at))
      }
    }

    for done, parent in category.parents {
      invariant links.size == categories[..position].sum(each => each.parents.size) + done
      invariant are_real_links(categories, links)
      invariant every child in 0..position {
        every each in categories[child].parents {
          positions.get(each) is some(at) and links.has((child, at))
        }
      }

      invariant every each in category.parents[..done] {
        positions.get(each) is some(at) and links.has((position, at))
      }

      parent_position =
        positions.get(parent) else fail :unknown_parent(category: category.name, parent: parent)
      links.push((position, parent_position))
    }
  }

  Graph.from_edges(categories.size, links) else fail :too_many_categories
}

fn positions_by_name(categories: [Category]) -> Map<Str, Int> fails Problem {
  claim if fails problem { has_flaw(categories, [], problem) }
  claim if succeeds { are_positions(result, categories, categories.size) }

  var positions = Map<Str, Int>()
  for position, category in categories {
    invariant are_positions(positions, categories, position)

    if positions.put(category.name, position) is not none {
      fail :duplicate_category(category.name)
    }
  }

  positions
}

fn file_items(items: [Item], numbers: Map<Text, Size>) -> List<FiledItem> fails Problem {
  claim if fails problem {
    match problem {
      :duplicate_item(_) => has_flaw([], items, problem)
      :unknown_category(name, category) => not numbers.has(category)
        and any item in items { item.name == name and item.categories.has(category) }
      else => false
    }
  }

  claim if succeeds { items.all_distinct(item => item.name) }
  claim if succeeds {
    every item in items {
      every name in item.categories { numbers.has(name) }
    }
  }

  var names = Set<Str>(), filed = List<FiledItem>()
  for at, item in items {
    invariant every earlier in 0..at { names.has(items[earlier].name) }
    invariant every name in names {
      any earlier in 0..at { items[earlier].name == name }
    }

    // Two entries for one product would be counted twice, which is what the caller wants to avoid.
    if not names.add(item.name) { fail :duplicate_item(item.name) }

    var categories = List<Size>()
    for name in item.categories {
      number = numbers.get(name) else fail :unknown_category(item: item.name, category: name)
      categories.push(number)
    }

    filed.push(FiledItem { amount: item.amount, categories: distinct_or_top(categories) })
  }

  filed
}

// Naming a parent twice means the same as naming it once.
fn distinct_or_top(take parents: List<Size>) -> List<Size> {
  if parents.is_empty() { return [top] }
  parents.sort()
  parents.dedup()
  parents
}

fn children_by_category(shape: Shape, given_order: [Size]) -> List<List<Size>> {
  var children = List.filled(shape.parents.size, List<Size>())
  for child in given_order {
    for parent in shape.parents[child] { children[parent].push(child) }
  }

  children
}

fn items_by_category(shape: Shape) -> List<List<Size>> {
  var items = List.filled(shape.parents.size, List<Size>())
  for number, item in shape.items {
    for category in item.categories { items[category].push(number) }
  }

  items
}
