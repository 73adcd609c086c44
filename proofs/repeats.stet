// Why an explanation has each repeat once. Each belongs to one gate, and they're found gate by
// gate.

part of rollup

// A category is its own gate here, since it's only a repeat if it's behind no other.
spec fn Rollup.is_repeated_at(self, member: Member, gate: Size, category: Size) -> Bool {
  shape = @hierarchy.shape
  match member {
    :category(name) =>
      @hierarchy.numbers.get(name) == gate and is_repeated_branch(shape, gate, category)
    :item(name) => any number, item in shape.items {
      @hierarchy.item_names[number] == name
        and is_repeated_item(shape, item, category)
        and gate_of(shape, item.categories, category) == gate
    }
  }
}

spec fn Rollup.are_all_true(self, repeats: [Repeat], category: Size) -> Bool {
  every repeat in repeats { @is_true(repeat, category) and repeat.matters() }
}

// Whether this is the route of the items that have this gate, and no branch stands for them.
spec fn Rollup.is_route_of(self, route: Route, gate: Int, category: Size) -> Bool {
  shape = @hierarchy.shape
  category <= gate < shape.parents.size and match route {
    :own_paths => gate == category
    :with_branch(through) => gate != category
      and not fits(amount_behind(shape, gate, category))
      and @are_children_over(through, [gate], category)
      and 2 <= through.size == shape.times_counted(shape.parents[gate], category)
  }
}

// Whether these are the repeats that belong to one gate.
spec fn Rollup.are_repeats_at(self, repeats: [Repeat], gate: Size, category: Size) -> Bool {
  repeats.sum(repeat => repeat.exact_excess()) == gate_excess(@hierarchy.shape, gate, category)
    and @are_all_true(repeats, category)
    and every member: Member {
      entries_for(repeats, member) == Int(@is_repeated_at(member, gate, category))
    }
}

spec fn excess_below(shape: Shape, gate: Size, category: Size) -> Int {
  if gate == category { 0 } else { gate_excess(shape, gate, category) }
}

// Whether they're those that belong to any of these gates but `category` itself.
spec fn Rollup.are_repeats_below(self, repeats: [Repeat], gates: [Size], category: Size) -> Bool {
  repeats.sum(repeat => repeat.exact_excess())
      == gates.sum(gate => excess_below(@hierarchy.shape, gate, category))
    and @are_all_true(repeats, category)
    and every member: Member {
      entries_for(repeats, member)
        == Int(any gate in gates { gate != category and @is_repeated_at(member, gate, category) })
    }
}

// Whether they're those among these items.
spec fn Rollup.are_repeats_for(self, repeats: [Repeat], items: [Size], category: Size) -> Bool {
  shape = @hierarchy.shape
  repeats.sum(repeat => repeat.exact_excess())
      == items.sum(number => item_excess(shape, number, category))
    and @are_all_true(repeats, category)
    and every member: Member {
      entries_for(repeats, member) == Int(any number in items {
        number < shape.items.size
          and member == :item(@hierarchy.item_names[number])
          and is_repeated_item(shape, shape.items[number], category)
      })
    }
}

// If a gate isn't a repeat itself, its items are all the repeats that it has.
proof fn Rollup.items_settle_gate(
  self,
  repeats: [Repeat],
  items: [Size],
  gate: Size,
  category: Size,
) {
  spec shape = @hierarchy.shape

  require gate < shape.parents.size, are_items_of(shape, items, gate, category)
  require gate == category or not fits(amount_behind(shape, gate, category))
  require @are_repeats_for(repeats, items, category)

  claim @are_repeats_at(repeats, gate, category)

  overlap.only_these_add(shape, items, gate, category)
}

// Each repeat belongs to just one of the gates, and their excesses make up the overlap.
proof fn Rollup.gates_cover_all(self, within: [Size], category: Size) {
  spec shape = @hierarchy.shape

  require category < shape.parents.size, are_all_within(shape, within, category)

  claim overlap_of(shape, category)
    == within.sum(gate => excess_below(shape, gate, category))
      + gate_excess(shape, category, category)
  claim every member: Member {
    Int(@is_repeated(member, category))
      == Int(any gate in within { gate != category and @is_repeated_at(member, gate, category) })
        + Int(@is_repeated_at(member, category, category))
  }

  overlap.overlap_is_excesses(shape, within, category)
  if within.find(category) is some(at) {
    sum_differs_at(
      within,
      at,
      gate => gate_excess(shape, gate, category),
      gate => excess_below(shape, gate, category),
    )
  }

  prove every branch in 0..shape.parents.size {
    within.has(branch) or not is_repeated_branch(shape, branch, category)
  } by {
    overlap.counted_if_under(shape, shape.parents[branch], category)
  }
}
