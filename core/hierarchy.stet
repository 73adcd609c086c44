// Checks the caller's categories and items, and numbers them.

part proofs/hierarchy

import graph { Graph }
import ../rollup { Category, Item, Problem }
import ./given { has_category, has_flaw, has_good_names, has_parent, is_loop }
import ./order { are_parents_first, is_link, is_ring, parents_first }
import ./shape { FiledItem, Shape, are_distinct, are_some_before, is_rising, top }

pub type Hierarchy {
  pub readonly shape: Shape,
  // Each category's number, in the order that the categories were given.
  pub readonly numbers: Map<Text, Size>,
  // Each number's name. The top has none, so its text is empty.
  pub readonly names: List<Text>,
  // An item's number is its position in the caller's list.
  pub readonly item_names: List<Text>,
  // What's directly under each category, in the order that it was given.
  pub readonly children: List<List<Size>>,
  pub readonly items: List<List<Size>>,
}
  claim @names.size == @shape.parents.size and are_inverses(@numbers, @names)
  claim @item_names.size == @shape.items.size and @item_names.all_distinct(name => name)
  claim are_children(@children, @shape) and are_items(@items, @shape)

// Whether each category but the top has one name, and each name has one number.
pub spec fn are_inverses(numbers: Map<Text, Size>, names: [Text]) -> Bool {
  (every name, number in numbers { top < number < names.size and names[number] == name })
    and every number in 1..names.size { numbers.get(names[number]) == number }
}

// Whether each category's list has everything that has it as a parent, once, and nothing else.
pub spec fn are_children(children: [List<Size>], shape: Shape) -> Bool {
  children.size == shape.parents.size
    and (every parent, under in children {
      are_distinct(under) and every child in under {
        child < shape.parents.size and shape.parents[child].has(parent)
      }
    })
    and every child, parents in shape.parents {
      every parent in parents { children[parent].has(child) }
    }
}

// The same, for its items.
pub spec fn are_items(items: [List<Size>], shape: Shape) -> Bool {
  items.size == shape.parents.size
    and (every category, under in items {
      are_distinct(under) and every number in under {
        number < shape.items.size and shape.items[number].categories.has(category)
      }
    })
    and every number, item in shape.items {
      every category in item.categories { items[category].has(number) }
    }
}

// Whether this has just the categories, items, amounts and links that the caller gave.
pub spec fn Hierarchy.stands_for(self, categories: [Category], items: [Item]) -> Bool {
  @names.size == categories.size + 1
    and has_keys(@numbers, categories)
    and (every category in categories {
      are_numbers_of(@shape.parents[@numbers[category.name]], category.parents, @numbers)
    })
    and are_filed(@shape.items, items, @numbers)
    and @item_names == items.map(item => item.name)
}

pub spec fn has_keys(numbers: Map<Text, Size>, categories: [Category]) -> Bool {
  (every category in categories { numbers.has(category.name) })
    and every name, _ in numbers { has_category(categories, name) }
}

// Whether `parents` has the number of each of these names and no other, or the top's if there are
// none.
pub spec fn are_numbers_of(parents: [Size], names: [Text], numbers: Map<Text, Size>) -> Bool {
  if names.is_empty() { return parents == [top] }
  (every name in names { numbers.get(name) is some(number) and parents.has(number) })
    and every parent in parents {
      any name in names { numbers.get(name) == parent }
    }
}

pub spec fn are_filed(filed: [FiledItem], items: [Item], numbers: Map<Text, Size>) -> Bool {
  filed.size == items.size and every at, item in items {
    filed[at].amount == item.amount
      and are_numbers_of(filed[at].categories, item.categories, numbers)
  }
}

pub fn Hierarchy.new(categories: [Category], items: [Item]) -> Hierarchy fails Problem {
  claim never panics
  claim if fails problem { has_flaw(categories, items, problem) }
  claim if succeeds {
    has_good_names(categories, items) and result.stands_for(categories, items)
  }

  order = sorted_positions(categories)
  proof pigeonhole_in_range(order, position => position, 0, categories.size)
  proof pigeonhole(range_list(0, categories.size), position => position, order)
  (numbers, names) = number_in_order(categories, order)
  parents = parents_by_number(categories, order, numbers)
  filed = file_items(items, numbers)
  prove every item in filed { are_some_before(item.categories, parents.size) }
  prove every each in parents { is_rising(each) }
  shape = Shape { parents, items: filed }
  Hierarchy {
    shape,
    numbers,
    names,
    item_names: items.map(item => item.name),
    children: children_by_category(shape, numbers.values()),
    items: items_by_category(shape),
  }
}

// Returns the same categories and links, with just these items.
pub fn Hierarchy.with_items(self, kept: [Size]) -> Hierarchy {
  proved require are_distinct(kept) and every number in kept { number < @item_names.size }
  claim result.has_just(self, kept)

  shape = Shape { parents: @shape.parents, items: kept.map(number => @shape.items[number]) }
  Hierarchy {
    shape,
    numbers: @numbers,
    names: @names,
    item_names: kept.map(number => @item_names[number]),
    children: @children,
    items: items_by_category(shape),
  }
}

// Whether this has the categories and links of `original`, and just these of its items.
pub spec fn Hierarchy.has_just(self, original: Hierarchy, kept: [Int]) -> Bool {
  identical(@numbers, original.numbers)
    and @names == original.names
    and @children == original.children
    and @shape.parents == original.shape.parents
    and @item_names.size == kept.size
    and every at, number in kept {
      0 <= number < original.item_names.size
        and @item_names[at] == original.item_names[number]
        and @shape.items[at] == original.shape.items[number]
    }
}

// Returns none for the top, which stands for the whole hierarchy.
pub fn Hierarchy.name_of(self, category: Size) -> Text? {
  if category == top { none } else { @names[category] }
}

// Numbers the categories from 1, in the order of these positions.
fn number_in_order(categories: [Category], order: [Size]) -> (Map<Text, Size>, List<Text>) {
  proved require categories.all_distinct(category => category.name)
    and is_sorted_order(categories, order)
  claim has_keys(result.0, categories) and are_inverses(result.0, result.1)
  claim result.1.size == order.size + 1
  claim every at, position in order { result.0.get(categories[position].name) == at + 1 }

  var numbers = Map<Text, Size>(), names: List<Text> = [""]

  // This fixes the order of the keys. Each gets its real number below.
  for category in categories { numbers[category.name] = top }
  for done, position in order {
    invariant has_keys(numbers, categories) and names.size == done + 1
    invariant every at in 0..done {
      names[at + 1] == categories[order[at]].name and numbers.get(names[at + 1]) == at + 1
    }

    numbers[categories[position].name] = names.size
    names.push(categories[position].name)
  }

  (numbers, names)
}

fn parents_by_number(
  categories: [Category],
  order: [Size],
  numbers: Map<Text, Size>,
) -> List<List<Size>> {
  proved require is_sorted_order(categories, order)
  proved require every at, position in order { numbers.get(categories[position].name) == at + 1 }
  claim never panics
  claim result.size == order.size + 1 and result[top].is_empty()
  claim every at, position in order {
    are_numbers_of(result[at + 1], categories[position].parents, numbers)
  }

  claim every number in 1..result.size {
    are_some_before(result[number], number) and is_rising(result[number])
  }

  var parents: List<List<Size>> = [[]]
  for done, position in order {
    invariant parents.size == done + 1 and parents[top].is_empty()
    invariant every at in 0..done {
      are_numbers_of(parents[at + 1], categories[order[at]].parents, numbers)
    }

    invariant every number in 1..parents.size {
      are_some_before(parents[number], number) and is_rising(parents[number])
    }

    prove every name in categories[position].parents {
      numbers.get(name) is some(number) and number <= done
    }

    parents.push(distinct_or_top(categories[position].parents.map(parent => numbers[parent])))
  }

  parents
}

// Returns the positions of the categories, with each one after those of its parents.
fn sorted_positions(categories: [Category]) -> List<Size> fails Problem {
  claim if fails problem { has_flaw(categories, [], problem) }
  claim if succeeds { categories.all_distinct(category => category.name) }
  claim if succeeds { is_sorted_order(categories, result) }

  upward = upward_graph(categories)
  order = parents_first(upward) catch found {
    names = found.nodes.map(position => categories[position].name)
    proof ring_is_loop(categories, upward, found.nodes, names)
    fail :category_loop(names)
  }

  order
}

// Returns a graph with an edge from each category's position to each of its parents'.
fn upward_graph(categories: [Category]) -> Graph fails Problem {
  claim if fails problem { has_flaw(categories, [], problem) }
  claim if succeeds { categories.all_distinct(category => category.name) }
  claim if succeeds { has_same_links(categories, result) }

  positions = positions_by_name(categories)
  var links = List<(Int, Int)>()
  for position, category in categories {
    invariant links.size == categories[..position].sum(each => each.parents.size)
    invariant are_real_links(categories, links)
    invariant every child in 0..position {
      every parent in categories[child].parents {
        positions.get(parent) is some(at) and links.has((child, at))
      }
    }

    for done, parent in category.parents {
      invariant links.size == categories[..position].sum(each => each.parents.size) + done

      // The earlier categories keep their links.
      invariant every child in 0..position {
        every each in categories[child].parents {
          positions.get(each) is some(at) and links.has((child, at))
        }
      }

      // This category has a link to each of its parents so far.
      invariant every each in category.parents[..done] {
        positions.get(each) is some(at) and links.has((position, at))
      }

      parent_position =
        positions.get(parent) else fail :unknown_parent(category: category.name, parent: parent)
      links.push((position, parent_position))
    }
  }

  Graph.from_edges(categories.size, links) else fail :too_many_categories
}

fn positions_by_name(categories: [Category]) -> Map<Str, Int> fails Problem {
  claim if fails problem { has_flaw(categories, [], problem) }
  claim if succeeds { are_positions(result, categories, categories.size) }

  var positions = Map<Str, Int>()
  for position, category in categories {
    invariant are_positions(positions, categories, position)

    if positions.put(category.name, position) is not none {
      fail :duplicate_category(category.name)
    }
  }

  positions
}

fn file_items(items: [Item], numbers: Map<Text, Size>) -> List<FiledItem> fails Problem {
  claim if fails problem {
    match problem {
      :duplicate_item(_) => has_flaw([], items, problem)
      :unknown_category(name, category) => not numbers.has(category)
        and any item in items { item.name == name and item.categories.has(category) }
      else => false
    }
  }

  claim if succeeds { items.all_distinct(item => item.name) }
  claim if succeeds { are_filed(result, items, numbers) }
  claim if succeeds {
    every item in result { is_rising(item.categories) }
  }

  var names = Set<Str>(), filed = List<FiledItem>()
  for at, item in items {
    invariant are_filed(filed, items[..at], numbers)
    invariant every earlier in 0..at { names.has(items[earlier].name) }
    invariant every name in names {
      any earlier in 0..at { items[earlier].name == name }
    }

    // Two entries for one product would be counted twice, which is what the caller wants to avoid.
    if not names.add(item.name) { fail :duplicate_item(item.name) }

    var categories = List<Size>()
    for done, name in item.categories {
      invariant categories.size == done
      invariant every k in 0..done { numbers.get(item.categories[k]) == categories[k] }

      number = numbers.get(name) else fail :unknown_category(item: item.name, category: name)
      categories.push(number)
    }

    filed.push(FiledItem { amount: item.amount, categories: distinct_or_top(categories) })
  }

  filed
}

// Naming a parent twice means the same as naming it once.
fn distinct_or_top(take parents: List<Size>) -> List<Size> {
  claim is_rising(result)
  claim if (old parents).is_empty() {
    result == [top]
  } else {
    (every parent in old parents { result.has(parent) })
      and every parent in result { (old parents).has(parent) }
  }

  if parents.is_empty() { return [top] }
  parents.sort()
  parents.dedup()
  parents
}

fn children_by_category(shape: Shape, given_order: [Size]) -> List<List<Size>> {
  proved require are_distinct(given_order)
    and every child in 1..shape.parents.size { given_order.has(child) }
  proved require every child in given_order { child < shape.parents.size }
  claim never panics
  claim are_children(result, shape)

  var children = List.filled(shape.parents.size, List<Size>())
  for done, child in given_order {
    invariant every parent, under in children {
      are_distinct(under) and every each in under {
        given_order[..done].has(each)
          and each < shape.parents.size
          and shape.parents[each].has(parent)
      }
    }

    invariant every each in given_order[..done] {
      each < shape.parents.size
        and every parent in shape.parents[each] { children[parent].has(each) }
    }

    push_to_each(edit children, shape.parents[child], child)
  }

  children
}

fn items_by_category(shape: Shape) -> List<List<Size>> {
  claim never panics
  claim are_items(result, shape)

  var items = List.filled(shape.parents.size, List<Size>())
  for number, item in shape.items { push_to_each(edit items, item.categories, number) }

  items
}

fn push_to_each(edit lists: List<List<Size>>, categories: [Size], number: Size) {
  proved require are_distinct(categories) and every category in categories { category < lists.size }
  claim lists.size == old lists.size
  claim every category, list in old lists {
    lists[category] == if categories.has(category) { list + [number] } else { list }
  }

  for category in categories { lists[category].push(number) }
}
