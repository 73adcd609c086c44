// Why the numbers stand for the names that were given.

part of hierarchy

// Whether the map has the position of each of the first `count` categories, and nothing else.
spec fn are_positions(positions: Map<Str, Int>, categories: [Category], count: Int) -> Bool {
  count <= categories.size
    and (every at in 0..count { positions.get(categories[at].name) == at })
    and every name, at in positions { 0 <= at < count and categories[at].name == name }
}

spec fn is_real_link(categories: [Category], child: Int, parent: Int) -> Bool {
  0 <= child < categories.size
    and 0 <= parent < categories.size
    and categories[child].parents.has(categories[parent].name)
}

spec fn are_real_links(categories: [Category], links: [(Int, Int)]) -> Bool {
  every link in links { is_real_link(categories, link.0, link.1) }
}

// Whether the graph has an edge for each parent that was named, and no other.
spec fn has_same_links(categories: [Category], upward: Graph) -> Bool {
  upward.node_count == categories.size
    and (every child in 0..categories.size {
      every parent in upward.successors(child) { is_real_link(categories, child, parent) }
    })
    and every child, category in categories {
      every name in category.parents {
        any parent in upward.successors(child) {
          parent < categories.size and categories[parent].name == name
        }
      }
    }
}

// Whether `order` has each category's position once, after those of all its parents.
spec fn is_sorted_order(categories: [Category], order: [Size]) -> Bool {
  are_distinct(order)
    and (every position in order { position < categories.size })
    and (every position in 0..categories.size { order.has(position) })
    and every at, position in order {
      every name in categories[position].parents {
        any earlier in 0..at { categories[order[earlier]].name == name }
      }
    }
}

proof fn ring_is_loop(categories: [Category], upward: Graph, nodes: [Size], names: [Text]) {
  require categories.all_distinct(category => category.name)
  require has_same_links(categories, upward), is_ring(upward, nodes)
  require names.size == nodes.size, every at, node in nodes { names[at] == categories[node].name }
  claim is_loop(categories, names)
}

// Each step up leads to a lower number, so no path comes back to where it began.
pub proof fn Hierarchy.rules_out_loop(self, categories: [Category], items: [Item], names: [Text]) {
  require @stands_for(categories, items)
  claim not is_loop(categories, names)

  if is_loop(categories, names) {
    prove every at in 1..names.size { @numbers[names[at]] < @numbers[names[at - 1]] } by {
      @parent_is_first(categories, items, names[at - 1], names[at])
    }

    prove every at in 0..names.size { @numbers[names[at]] <= @numbers[names[0]] }

    // But the step that closes the loop would have to lead to a lower number too.
    @parent_is_first(categories, items, names[names.size - 1], names[0])
  }
}

// This has a lemma of its own to keep the search short.
proof fn Hierarchy.parent_is_first(
  self,
  categories: [Category],
  items: [Item],
  name: Text,
  parent: Text,
) {
  require @stands_for(categories, items), has_parent(categories, name, parent)
  claim @numbers.has(name) and @numbers.has(parent) and @numbers[parent] < @numbers[name]
}
