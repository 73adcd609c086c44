// Totals several categories together, and splits their items by which of them they're under.

part of rollup

pub data Comparison {
  // The items under at least one of the categories, each counted once.
  total: Int,
  // The items for which every path from the top goes through at least one of the categories.
  exclusive: Int,
  // The categories' totals added together.
  sum: Int,
  // What that counts too often, which is `sum - total`.
  overlap: Int,
  // These add up to `total`. The largest come first, whatever their sign, and in a tie, the one
  // whose first item was given earlier.
  parts: List<Part>,
}

// The items that are under each of these categories, and under none of the other chosen ones.
pub data Part {
  // In the order that they were chosen.
  categories: List<Text>,
  // At least one, in the order that they were given.
  items: List<ListedItem>,
  amount: Int,
}

Part is Shown {
  fn text(self) -> Text {
    names = @categories.map(name => "'{name}'").join(", ")
    "under just {names}: {@amount.with_commas()} in {@items.size.with_noun("item")}"
  }
}

// Compares any categories, even if one is under another. A name that's chosen twice counts once. It
// fails for the first name that isn't a category's, or if a figure or a part doesn't fit in an Int.
pub fn Rollup.compare(self, categories: [Text]) -> Comparison fails Refusal {
  shape = @hierarchy.shape
  chosen = @chosen_numbers(categories)
  total = amount_of(shape, marked(under_any(shape, chosen)))
  sum = chosen.sum(category => i128(@by_number[category].total))
  Comparison {
    total: as_figure(total),
    exclusive: as_figure(amount_of(shape, marked(only_under(shape, chosen)))),
    sum: as_figure(sum),
    overlap: as_figure(sum - total),
    parts: @parts(chosen),
  }
}

fn Rollup.parts(self, chosen: [Size]) -> List<Part> fails Refusal {
  proved require are_categories(@hierarchy.shape, chosen)

  groups = groups_of(@hierarchy.shape, chosen)
  var parts = groups.map(group => @part(group, chosen))

  // The sort is stable, so parts that tie stay in the order of their first items.
  parts.sort_with(is_larger_part)
  parts
}

fn is_larger_part(a: Part, b: Part) -> Bool { i128(a.amount).abs() > i128(b.amount).abs() }

fn Rollup.part(self, group: Group, chosen: [Size]) -> Part fails Refusal {
  Part {
    categories: group.positions.map(position => @hierarchy.names[chosen[position]]),
    items: @listed(group.items),
    amount: as_figure(group.amount),
  }
}

fn as_figure(sum: i128) -> Int fails Refusal { Int.of(sum) else fail :comparison_overflow }
