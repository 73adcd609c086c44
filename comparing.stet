// Totals several categories together, and splits their items by which of them they're under.

part of rollup

pub data Comparison {
  // The items under at least one of the categories, each counted once.
  total: Int,
  // The items for which every path from the top goes through at least one of the categories.
  exclusive: Int,
  // The categories' totals added together.
  sum: Int,
  // What that counts too often, which is `sum - total`.
  overlap: Int,
  // These add up to `total`. The largest come first, whatever their sign, and in a tie, the one
  // whose first item was given earlier.
  parts: List<Part>,
}

// The items that are under each of these categories, and under none of the other chosen ones.
pub data Part {
  // In the order that they were chosen.
  categories: List<Text>,
  // At least one, in the order that they were given.
  items: List<ListedItem>,
  amount: Int,
}

Part is Shown {
  fn text(self) -> Text {
    names = @categories.map(name => safely_quoted(name)).join(", ")
    "under just {names}: {@amount.with_commas()} in {@items.size.with_noun("item")}"
  }
}

// Compares any categories, even if one is under another. A name that's chosen twice counts once. It
// fails for the first name that isn't a category's, or if a figure or a part doesn't fit in an Int.
pub fn Rollup.compare(self, categories: [Text]) -> Comparison fails Refusal {
  claim never panics
  claim terminates
  claim if @first_unknown(categories) is some(name) {
    fails :unknown_category(named) and named == name
  }

  claim if @chosen_numbers(categories) returns chosen {
    if @comparison_fits(chosen) { succeeds } else { fails :comparison_overflow }
  }

  claim if succeeds and @chosen_numbers(categories) returns chosen {
    result.total == total_under(@hierarchy.shape, chosen)
      and result.exclusive == exclusive_under(@hierarchy.shape, chosen)
      and result.sum == sum_of_totals(@hierarchy.shape, chosen)
      and result.overlap == result.sum - result.total
      and @are_parts(result.parts, chosen)
      and @are_largest_first(result.parts)
  }

  // However the parts are worked out, no item is lost or counted twice.
  claim if succeeds {
    every item, name in @hierarchy.item_names {
      result.parts.count(part => part.has_item(name))
        == Int(any category in categories { @is_item_in(item, category) })
    }
  }

  claim if succeeds { result.parts.sum(part => part.amount) == result.total }
  claim if succeeds {
    every name in categories {
      @figures(name) is some(figures) and amount_naming(result.parts, name) == figures.total
    }
  }

  shape = @hierarchy.shape
  chosen = @chosen_numbers(categories)
  total = amount_of(shape, marked(under_any(shape, chosen)))
  exclusive = amount_of(shape, marked(only_under(shape, chosen)))
  sum = chosen.sum(category => i128(@by_number[category].total))
  prove total == total_under(shape, chosen)
  prove exclusive == exclusive_under(shape, chosen)
  prove sum == sum_of_totals(shape, chosen)
  parts = @parts(chosen)
  proof @parts_add_up(parts, chosen, categories)
  Comparison {
    total: as_figure(total),
    exclusive: as_figure(exclusive),
    sum: as_figure(sum),
    overlap: as_figure(sum - total),
    parts,
  }
}

fn Rollup.parts(self, chosen: [Size]) -> List<Part> fails Refusal {
  proved require @are_chosen(chosen)
  claim if @parts_fit(chosen) { succeeds } else { fails :comparison_overflow }
  claim if succeeds { @are_parts(result, chosen) }
  claim if succeeds { @are_largest_first(result) }

  groups = groups_of(@hierarchy.shape, chosen)
  proof @groups_fit(groups, chosen)
  var parts = groups.map(group => @part(group, chosen))
  proof @groups_are_parts(groups, parts, chosen)
  spec unsorted = parts

  // The sort is stable, so parts that tie stay in the order of their first items.
  parts.sort_with(is_larger_part)
  proof @sorting_keeps_parts(unsorted, parts, chosen)
  proof @sorting_orders_parts(unsorted, parts)
  parts
}

fn is_larger_part(a: Part, b: Part) -> Bool { i128(a.amount).abs() > i128(b.amount).abs() }

fn Rollup.part(self, group: Group, chosen: [Size]) -> Part fails Refusal {
  claim if fits(group.amount) {
    succeeds and @is_part_for(result, group, chosen)
  } else {
    fails :comparison_overflow
  }

  Part {
    categories: group.positions.map(position => @hierarchy.names[chosen[position]]),
    items: @listed(group.items),
    amount: as_figure(group.amount),
  }
}

fn as_figure(sum: i128) -> Int fails Refusal { Int.of(sum) else fail :comparison_overflow }

// The claims are written in terms of these definitions, which are never compiled.

spec fn total_under(shape: Shape, chosen: [Size]) -> Int {
  amount_where(shape, item => is_under_any(shape, item, chosen))
}

spec fn exclusive_under(shape: Shape, chosen: [Size]) -> Int {
  amount_where(shape, item => is_only_under_chosen(shape, item, chosen))
}

spec fn sum_of_totals(shape: Shape, chosen: [Size]) -> Int {
  chosen.sum(category => shape.total_of(shape.items, category))
}

spec fn Part.has_item(self, name: Text) -> Bool {
  any item in @items { item.name == name }
}

spec fn amount_naming(parts: [Part], category: Text) -> Int {
  parts.sum(part => if part.categories.has(category) { part.amount } else { 0 })
}

spec fn Rollup.comparison_fits(self, chosen: [Size]) -> Bool {
  total = total_under(@hierarchy.shape, chosen)
  sum = sum_of_totals(@hierarchy.shape, chosen)
  fits(total)
    and fits(exclusive_under(@hierarchy.shape, chosen))
    and fits(sum)
    and fits(sum - total)
    and @parts_fit(chosen)
}

spec fn Rollup.parts_fit(self, chosen: [Size]) -> Bool {
  every item in 0..@hierarchy.shape.items.size {
    @names_over(chosen, item).is_empty()
      or fits(@amount_under_just(chosen, @names_over(chosen, item)))
  }
}

// The names of the chosen categories that an item is under, in the order that they were chosen.
spec fn Rollup.names_over(self, chosen: [Size], item: Int) -> List<Text> {
  @names_at(chosen, positions_over(@hierarchy.shape, chosen, item))
}

spec fn Rollup.names_at(self, chosen: [Size], positions: [Int]) -> List<Text> {
  positions.map(position => @name_at(chosen, position))
}

spec fn Rollup.name_at(self, chosen: [Size], position: Int) -> Text {
  @hierarchy.names.get(chosen.get(position) else top) else ""
}

// The items that are under each of these categories, and under no other chosen one.
spec fn Rollup.under_just(self, chosen: [Size], names: [Text]) -> List<Int> {
  numbers_where(@hierarchy.shape.items.size, item => @names_over(chosen, item) == names)
}

spec fn Rollup.amount_under_just(self, chosen: [Size], names: [Text]) -> Int {
  @under_just(chosen, names).sum(item => amount_at(@hierarchy.shape, item))
}

// Whether there's one part for each combination that some item is under, and no other.
spec fn Rollup.are_parts(self, parts: [Part], chosen: [Size]) -> Bool {
  (every part in parts { @is_true_part(part, chosen) })
    and parts.all_distinct(part => part.categories)
    and every item in 0..@hierarchy.shape.items.size {
      @names_over(chosen, item).is_empty()
        or any part in parts { part.categories == @names_over(chosen, item) }
    }
}

spec fn Rollup.is_true_part(self, part: Part, chosen: [Size]) -> Bool {
  not part.categories.is_empty()
    and not part.items.is_empty()
    and @is_listing(part.items, @under_just(chosen, part.categories))
    and part.amount == @amount_under_just(chosen, part.categories)
}

spec fn Rollup.are_largest_first(self, parts: [Part]) -> Bool {
  every at in 1..parts.size {
    parts[at - 1].amount.abs() > parts[at].amount.abs()
      or (parts[at - 1].amount.abs() == parts[at].amount.abs()
        and @starts_earlier(parts[at - 1], parts[at]))
  }
}

spec fn Rollup.starts_earlier(self, a: Part, b: Part) -> Bool {
  a.items.size > 0
    and b.items.size > 0
    and is_earlier(@hierarchy.item_names, a.items[0].name, b.items[0].name)
}
