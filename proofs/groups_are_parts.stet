// Why the groups, once they're named and sorted, are a comparison's parts.

part of rollup

// Whether each of these is a category that has a name, and none is there twice.
spec fn Rollup.are_chosen(self, chosen: [Size]) -> Bool {
  are_categories(@hierarchy.shape, chosen) and are_distinct(chosen) and not chosen.has(top)
}

proof fn Rollup.names_tell_apart(self, chosen: [Size], a: Int, b: Int) {
  spec first = positions_over(@hierarchy.shape, chosen, a)
  spec second = positions_over(@hierarchy.shape, chosen, b)

  require @are_chosen(chosen)

  claim (@names_over(chosen, a) == @names_over(chosen, b)) == (first == second)

  if @names_over(chosen, a) == @names_over(chosen, b) {
    prove first.size == second.size
    prove every at in 0..first.size { first[at] == second[at] } by {
      prove first.has(first[at]) and second.has(second[at])
      prove @name_at(chosen, first[at]) == @name_at(chosen, second[at])
    }
  }
}

proof fn Rollup.group_by_name(self, group: Group, chosen: [Size]) {
  spec shape = @hierarchy.shape
  spec names = @names_at(chosen, group.positions)

  require @are_chosen(chosen), is_group(group, shape, chosen, shape.items.size)

  claim 0 <= first_item(group) < shape.items.size
    and positions_over(shape, chosen, first_item(group)) == group.positions
  claim group.items == @under_just(chosen, names)
    and group.amount == @amount_under_just(chosen, names)

  prove every item in 0..shape.items.size {
    (@names_over(chosen, item) == names) == (positions_over(shape, chosen, item) == group.positions)
  } by {
    @names_tell_apart(chosen, item, first_item(group))
  }
}

proof fn Rollup.groups_fit(self, groups: [Group], chosen: [Size]) {
  require @are_chosen(chosen),
    are_groups(groups, @hierarchy.shape, chosen, @hierarchy.shape.items.size)
  claim @parts_fit(chosen) == every group in groups { fits(group.amount) }

  prove every group in groups {
    0 <= first_item(group) < @hierarchy.shape.items.size
      and @names_over(chosen, first_item(group)) == @names_at(chosen, group.positions)
      and group.amount == @amount_under_just(chosen, @names_at(chosen, group.positions))
  } by {
    @group_by_name(group, chosen)
  }
}

spec fn Rollup.is_part_for(self, part: Part, group: Group, chosen: [Size]) -> Bool {
  part.categories == @names_at(chosen, group.positions)
    and @is_listing(part.items, group.items)
    and part.amount == group.amount
}

spec fn Rollup.are_by_first_item(self, parts: [Part]) -> Bool {
  every j in 0..parts.size {
    every i in 0..j { @starts_earlier(parts[i], parts[j]) }
  }
}

proof fn Rollup.groups_are_parts(self, groups: [Group], parts: [Part], chosen: [Size]) {
  require @are_chosen(chosen),
    are_groups(groups, @hierarchy.shape, chosen, @hierarchy.shape.items.size)
  require parts.size == groups.size,
    every at, group in groups { @is_part_for(parts[at], group, chosen) }
  claim @are_parts(parts, chosen) and @are_by_first_item(parts)

  prove every at, part in parts { @is_true_part(part, chosen) } by {
    @group_by_name(groups[at], chosen)
  }

  prove every j in 0..parts.size {
    every i in 0..j {
      parts[i].categories != parts[j].categories and @starts_earlier(parts[i], parts[j])
    }
  } by {
    @two_parts(parts[i], parts[j], groups[i], groups[j], chosen)
  }
}

proof fn Rollup.two_parts(self, a: Part, b: Part, first: Group, second: Group, chosen: [Size]) {
  spec shape = @hierarchy.shape

  require @are_chosen(chosen), @is_part_for(a, first, chosen), @is_part_for(b, second, chosen)
  require is_group(first, shape, chosen, shape.items.size),
    is_group(second, shape, chosen, shape.items.size)
  require first.positions != second.positions, first_item(first) < first_item(second)

  claim a.categories != b.categories and @starts_earlier(a, b)

  @group_by_name(first, chosen)
  @group_by_name(second, chosen)
}

proof fn Rollup.sorting_keeps_parts(self, before: [Part], after: [Part], chosen: [Size]) {
  require @are_parts(before, chosen), is_permutation(after, before)
  claim @are_parts(after, chosen)
}

proof fn Rollup.sorting_orders_parts(self, before: [Part], after: [Part]) {
  require @are_by_first_item(before),
    after.sorted(is_larger_part),
    keeps_ties(after, before, is_larger_part)
  claim @are_largest_first(after)

  // Parts that tie were in this order before the sort, which is that of their first items.
  prove every at in 1..after.size {
    if after[at - 1].amount.abs() == after[at].amount.abs() {
      @starts_earlier(after[at - 1], after[at])
    }
  } by {
    // The sort is stable.
    tied_items_kept_order(after, before, at - 1, at, is_larger_part)
  }
}
