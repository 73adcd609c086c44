// A slow, plain version of the rules, which works on names and calls nothing of the package's.
// Its sums are wider than an amount, so it knows the figures that the package has to refuse.
import rollup { Category, Comparison, Item, ListedItem, Part }
import ./samples { Sample }

// Returns the categories that can be reached by going down from `starts`, but not into `avoided`.
pub fn reached(sample: Sample, starts: [Text], avoided: Str? = none) -> List<Text> {
  var found = starts.filter(name => name != avoided), at = 0
  while at < found.size {
    for child in children_of(sample, found[at]) {
      if child != avoided { found.push_unique(child) }
    }

    at += 1
  }

  found
}

pub fn top_level(sample: Sample) -> List<Text> {
  sample.categories.filter(each => each.parents.is_empty()).map(each => each.name)
}

pub fn children_of(sample: Sample, name: Str) -> List<Text> {
  sample.categories.filter(each => each.parents.has(name)).map(each => each.name)
}

pub fn is_within(sample: Sample, name: Str, ancestor: Str) -> Bool {
  reached(sample, [ancestor]).has(name)
}

pub fn items_under(sample: Sample, name: Str) -> List<Item> {
  below = reached(sample, [name])
  sample.items.filter(item => item.categories.any(each => below.has(each)))
}

pub fn total(sample: Sample, name: Str) -> i128 {
  items_under(sample, name).sum(item => i128(item.amount))
}

// The items that couldn't be reached from the top any more, if this category were closed off.
pub fn exclusive(sample: Sample, name: Str) -> i128 {
  still_open = open_without(sample, name)
  items_under(sample, name)
    .filter(item => not item.categories.any(each => still_open.has(each)))
    .sum(item => i128(item.amount))
}

// The categories that could still be reached from the top, if this one were closed off.
pub fn open_without(sample: Sample, name: Str) -> List<Text> {
  reached(sample, top_level(sample), name)
}

pub fn own(sample: Sample, name: Str) -> i128 {
  sample.items.filter(item => item.categories.has(name)).sum(item => i128(item.amount))
}

// Counts the repeats one item at a time, and doesn't subtract any totals.
pub fn overlap(sample: Sample, name: Str) -> i128 {
  branches = children_of(sample, name).map(child => items_under(sample, child))
  items_under(sample, name).sum(item => {
    times = Int(item.categories.has(name)) + branches.count(branch => branch.has(item))
    (times - 1) * i128(item.amount)
  })
}

pub data WideFigures { total: i128, exclusive: i128, own: i128, children: i128, overlap: i128 }

pub fn figures(sample: Sample, name: Str) -> WideFigures {
  WideFigures {
    total: total(sample, name),
    exclusive: exclusive(sample, name),
    own: own(sample, name),
    children: sum_of_totals(sample, children_of(sample, name)),
    overlap: overlap(sample, name),
  }
}

pub fn whole(sample: Sample) -> WideFigures {
  everything = amount_of(sample.items)
  unfiled = amount_of(sample.items.filter(item => item.categories.is_empty()))
  children = sum_of_totals(sample, top_level(sample))
  WideFigures {
    total: everything,
    exclusive: everything,
    own: unfiled,
    children,
    overlap: unfiled + children - everything,
  }
}

fn sum_of_totals(sample: Sample, names: [Text]) -> i128 { names.sum(name => total(sample, name)) }

// The items that couldn't be reached from the top any more, if all these categories were closed
// off.
pub fn items_only_under(sample: Sample, names: [Text]) -> List<Item> {
  rest = Sample { ..sample, categories: sample.categories.filter(each => not names.has(each.name)) }
  still_open = reached(rest, top_level(rest))
  sample.items.filter(
    item => not item.categories.is_empty() and not item.categories.any(each => still_open.has(each))
  )
}

pub fn listed(items: [Item]) -> List<ListedItem> {
  items.map(item => ListedItem { name: item.name, amount: item.amount })
}

// Returns none if a figure or a part's amount doesn't fit in an Int.
pub fn comparison(sample: Sample, names: [Text]) -> Comparison? {
  var chosen = List<Text>()
  for name in names { chosen.push_unique(name) }

  under = Map.of(chosen, name => (name, items_under(sample, name)))
  counted = sample.items.filter(item => not chosen_over(under, item).is_empty())
  var parts = List<Part>()
  for item in counted {
    categories = chosen_over(under, item)
    if parts.any(part => part.categories == categories) { continue }

    items = counted.filter(other => chosen_over(under, other) == categories)
    amount = try Int.of(amount_of(items))
    ahead = parts.count(part => i128(part.amount).abs() >= i128(amount).abs())
    parts.insert(ahead, Part { categories, items: listed(items), amount })
  }

  sum = sum_of_totals(sample, chosen)
  Comparison {
    total: try Int.of(amount_of(counted)),
    exclusive: try Int.of(amount_of(items_only_under(sample, chosen))),
    sum: try Int.of(sum),
    overlap: try Int.of(sum - amount_of(counted)),
    parts,
  }
}

fn chosen_over(under: Map<Text, List<Item>>, item: Item) -> List<Text> {
  under.keys().filter(name => under[name].has(item))
}

fn amount_of(items: [Item]) -> i128 { items.sum(item => i128(item.amount)) }

pub fn narrowed(sample: Sample, any_of: [Text], all_of: [Text], without: [Text]) -> Sample {
  var items = copy sample.items
  if not any_of.is_empty() {
    wanted = any_of.flat_map(name => items_under(sample, name))
    items.retain(item => wanted.has(item))
  }

  for name in all_of {
    needed = items_under(sample, name)
    items.retain(item => needed.has(item))
  }

  unwanted = without.flat_map(name => items_under(sample, name))
  items.retain(item => not unwanted.has(item))
  Sample { categories: sample.categories, items }
}

// Returns what's left if every category outside this one is gone, with the links and filings to
// them.
pub fn cut_down_to(sample: Sample, name: Str) -> Sample {
  kept = reached(sample, [name])
  Sample {
    categories: sample.categories
      .filter(each => kept.has(each.name))
      .map(each => Category { ..each, parents: each.parents.filter(parent => kept.has(parent)) }),
    items: items_under(sample, name)
      .map(item => Item { ..item, categories: item.categories.filter(each => kept.has(each)) }),
  }
}
