// A slow, plain version of the rules for every call, which works on names and leaves no calculation
// to the package. Its sums are wider than an amount, so it knows the figures that must be refused.
import rollup { Category, Comparison, Item, ListedItem, Member, Part, Row }
import unicode
import ./samples { Sample }

// Returns the categories that can be reached by going down from `starts`, but not into `avoided`.
pub fn reached(sample: Sample, starts: [Text], avoided: Str? = none) -> List<Text> {
  var found = starts.filter(name => name != avoided), at = 0
  while at < found.size {
    for child in children_of(sample, found[at]) {
      if child != avoided { found.push_unique(child) }
    }

    at += 1
  }

  found
}

pub fn top_level(sample: Sample) -> List<Text> {
  sample.categories.filter(each => each.parents.is_empty()).map(each => each.name)
}

pub fn children_of(sample: Sample, name: Str) -> List<Text> {
  sample.categories.filter(each => each.parents.has(name)).map(each => each.name)
}

pub fn is_within(sample: Sample, name: Str, ancestor: Str) -> Bool {
  reached(sample, [ancestor]).has(name)
}

pub fn items_under(sample: Sample, name: Str) -> List<Item> {
  below = reached(sample, [name])
  sample.items.filter(item => item.categories.any(each => below.has(each)))
}

pub fn total(sample: Sample, name: Str) -> i128 {
  items_under(sample, name).sum(item => i128(item.amount))
}

// The items that couldn't be reached from the top any more, if this category were closed off.
pub fn exclusive(sample: Sample, name: Str) -> i128 {
  still_open = open_without(sample, name)
  items_under(sample, name)
    .filter(item => not item.categories.any(each => still_open.has(each)))
    .sum(item => i128(item.amount))
}

// The categories that could still be reached from the top, if this one were closed off.
pub fn open_without(sample: Sample, name: Str) -> List<Text> {
  reached(sample, top_level(sample), name)
}

pub fn own(sample: Sample, name: Str) -> i128 {
  sample.items.filter(item => item.categories.has(name)).sum(item => i128(item.amount))
}

// Counts the repeats one item at a time, and doesn't subtract any totals.
pub fn overlap(sample: Sample, name: Str) -> i128 {
  branches = children_of(sample, name).map(child => items_under(sample, child))
  items_under(sample, name).sum(item => {
    times = Int(item.categories.has(name)) + branches.count(branch => branch.has(item))
    (times - 1) * i128(item.amount)
  })
}

pub data WideFigures { total: i128, exclusive: i128, own: i128, children: i128, overlap: i128 }

pub fn figures(sample: Sample, name: Str) -> WideFigures {
  WideFigures {
    total: total(sample, name),
    exclusive: exclusive(sample, name),
    own: own(sample, name),
    children: sum_of_totals(sample, children_of(sample, name)),
    overlap: overlap(sample, name),
  }
}

pub fn whole(sample: Sample) -> WideFigures {
  everything = amount_of(sample.items)
  unfiled = amount_of(sample.items.filter(item => item.categories.is_empty()))
  children = sum_of_totals(sample, top_level(sample))
  WideFigures {
    total: everything,
    exclusive: everything,
    own: unfiled,
    children,
    overlap: unfiled + children - everything,
  }
}

fn sum_of_totals(sample: Sample, names: [Text]) -> i128 { names.sum(name => total(sample, name)) }

// The items that couldn't be reached from the top any more, if all these categories were closed
// off.
pub fn items_only_under(sample: Sample, names: [Text]) -> List<Item> {
  rest = Sample { ..sample, categories: sample.categories.filter(each => not names.has(each.name)) }
  still_open = reached(rest, top_level(rest))
  sample.items.filter(
    item => not item.categories.is_empty() and not item.categories.any(each => still_open.has(each))
  )
}

pub fn listed(items: [Item]) -> List<ListedItem> {
  items.map(item => ListedItem { name: item.name, amount: item.amount })
}

// Returns none if a figure or a part's amount doesn't fit in an Int.
pub fn comparison(sample: Sample, names: [Text]) -> Comparison? {
  var chosen = List<Text>()
  for name in names { chosen.push_unique(name) }

  under = Map.of(chosen, name => (name, items_under(sample, name)))
  counted = sample.items.filter(item => not chosen_over(under, item).is_empty())
  var parts = List<Part>()
  for item in counted {
    categories = chosen_over(under, item)
    if parts.any(part => part.categories == categories) { continue }

    items = counted.filter(other => chosen_over(under, other) == categories)
    amount = try Int.of(amount_of(items))
    ahead = parts.count(part => i128(part.amount).abs() >= i128(amount).abs())
    parts.insert(ahead, Part { categories, items: listed(items), amount })
  }

  sum = sum_of_totals(sample, chosen)
  Comparison {
    total: try Int.of(amount_of(counted)),
    exclusive: try Int.of(amount_of(items_only_under(sample, chosen))),
    sum: try Int.of(sum),
    overlap: try Int.of(sum - amount_of(counted)),
    parts,
  }
}

fn chosen_over(under: Map<Text, List<Item>>, item: Item) -> List<Text> {
  under.keys().filter(name => under[name].has(item))
}

fn amount_of(items: [Item]) -> i128 { items.sum(item => i128(item.amount)) }

pub fn narrowed(sample: Sample, any_of: [Text], all_of: [Text], without: [Text]) -> Sample {
  var items = copy sample.items
  if not any_of.is_empty() {
    wanted = any_of.flat_map(name => items_under(sample, name))
    items.retain(item => wanted.has(item))
  }

  for name in all_of {
    needed = items_under(sample, name)
    items.retain(item => needed.has(item))
  }

  unwanted = without.flat_map(name => items_under(sample, name))
  items.retain(item => not unwanted.has(item))
  Sample { categories: sample.categories, items }
}

// Returns what's left if every category outside this one is gone, with the links and filings to
// them.
pub fn cut_down_to(sample: Sample, name: Str) -> Sample {
  kept = reached(sample, [name])
  Sample {
    categories: sample.categories
      .filter(each => kept.has(each.name))
      .map(each => Category { ..each, parents: each.parents.filter(parent => kept.has(parent)) }),
    items: items_under(sample, name)
      .map(item => Item { ..item, categories: item.categories.filter(each => kept.has(each)) }),
  }
}

// Returns what's counted more than once under `name`, or the whole if that's none. It leaves out
// what has no amount, and what belongs to one lower category alone, unless that has too much for an
// Int. The sample must have nothing outside `name`.
pub fn repeated_members(sample: Sample, name: Str?, children: [Text]) -> Set<Member> {
  branches = children.map(child => reached(sample, [child]))
  open_without_each = reached(sample, children).map(each => open_without(sample, each))
  var members = Set<Member>()
  for each in sample.categories {
    if branches.count(branch => branch.has(each.name)) > 1
        and exclusive(sample, each.name) != 0
        and open_without_each.all(open => each.parents.any(parent => open.has(parent))) {
      if Int.of(exclusive(sample, each.name)) is not none {
        members.add(:category(each.name))
      } else {
        singles = items_only_under(sample, [each.name]).filter(single => single.amount != 0)
        members.extend(singles.map(single => Member.item(single.name)))
      }
    }
  }

  for each in sample.items {
    times = Int(each.categories.any(parent => parent == name))
      + branches.count(branch => each.categories.any(parent => branch.has(parent)))
    if times > 1
        and each.amount != 0
        and open_without_each.all(open => each.categories.any(parent => open.has(parent))) {
      members.add(:item(each.name))
    }
  }

  members
}

// In the whole tree, each member is shown in full at its first row.
pub fn whole_tree_of(sample: Sample, with_items: Bool) -> List<Row> {
  rows_of(sample, with_items, sample.categories.size + 1, Map())
}

// If the whole tree has more levels than these, each category is expanded at its highest row.
pub fn levels_of(sample: Sample, with_items: Bool, levels: Size) -> List<Row> {
  whole_tree = whole_tree_of(sample, with_items)
  if whole_tree.all(row => row.depth < levels) { return whole_tree }

  var depths = Map<Member, Size>(), on_level = top_members(sample, false)
  for depth in 0..levels {
    for member in on_level { _ = depths.get_or_insert(member, depth) }
    on_level = Set.of(on_level.flat_map(member => members_under(sample, member, false))).keys()
  }

  rows_of(sample, with_items, levels, depths)
}

// A member is shown in full at its first row, or if it's in `depths`, its first at that depth.
fn rows_of(sample: Sample, with_items: Bool, levels: Size, depths: Map<Member, Size>) -> List<Row> {
  var rows = List<Row>()
  add_rows(edit rows, sample, none, 0, with_items, levels, depths)
  for at in 0..rows.size {
    in_full = row_in_full(rows, rows[at].member, depths) else panic("it has a row at its depth")
    if in_full != at { rows[at].shown_at = in_full }
  }

  rows
}

fn row_in_full(rows: [Row], member: Member, depths: Map<Member, Size>) -> Size? {
  rows.find_where(row => row.member == member and row.depth == (depths.get(member) else row.depth))
}

fn add_rows(
  edit rows: List<Row>,
  sample: Sample,
  parent: Size?,
  depth: Size,
  with_items: Bool,
  levels: Size,
  depths: Map<Member, Size>,
) {
  if depth + 1 > levels { return }

  members = if parent is some(at) {
    members_under(sample, rows[at].member, with_items)
  } else {
    top_members(sample, with_items)
  }

  for member in members {
    rows.push(Row {
      member,
      amount: amount_of_member(sample, member),
      depth,
      parent,
      shown_at: none,
    })

    if row_in_full(rows, member, depths) == rows.size - 1 {
      add_rows(edit rows, sample, rows.size - 1, depth + 1, with_items, levels, depths)
    }
  }
}

fn top_members(sample: Sample, with_items: Bool) -> List<Member> {
  unfiled = sample.items.filter(item => with_items and item.categories.is_empty())
  members_of(unfiled, top_level(sample))
}

fn members_under(sample: Sample, member: Member, with_items: Bool) -> List<Member> {
  :category(name) = member else return []
  items = sample.items.filter(item => with_items and item.categories.has(name))
  members_of(items, children_of(sample, name))
}

fn members_of(items: [Item], categories: [Text]) -> List<Member> {
  items.map(item => Member.item(item.name)) + categories.map(name => Member.category(name))
}

fn amount_of_member(sample: Sample, member: Member) -> Int {
  match member {
    :category(name) => Int(total(sample, name))
    :item(name) => sample.items.filter(item => item.name == name).sum(item => item.amount)
  }
}

// The cells of a row's line of text.
fn cells_of(sample: Sample, rows: [Row], position: Size) -> List<Text> {
  row = rows[position]
  name = row.member.name()
  label = "  ".repeat(row.depth) + (if row.member is :item(_) { "- " } else { "" }) + name
  amount = row.amount.with_commas()
  if row.shown_at is some(in_full) {
    parent = rows[in_full].parent else panic("only what has parents can appear twice")
    return [amount, "", "", "{label} (see under {rows[parent].member.name()})"]
  }

  if row.member is :item(_) { return [amount, "", "", label] }
  figure_cells(figures(sample, name)) + [label]
}

fn figure_cells(figures: WideFigures) -> List<Text> {
  [figures.total, figures.exclusive, figures.overlap].map(sum => Int(sum).with_commas())
}

pub fn text_of(sample: Sample, rows: [Row]) -> Text {
  var lines: List<List<Text>> = [["total", "exclusive", "overlap"]]
  for position in 0..rows.size { lines.push(cells_of(sample, rows, position)) }
  lines.push(figure_cells(whole(sample)) + ["(everything)"])
  unicode.format_table(lines, [:right, :right, :right, :left])
}

// Follows every path down from the top, and knows nothing of where a branch is expanded.
pub fn filings_within(sample: Sample, with_items: Bool, levels: Size) -> Set<(Member, Member?)> {
  var filings = Set<(Member, Member?)>()
  var on_level = top_members(sample, with_items).map(member => filing(member, none))
  for _ in 0..levels {
    filings.extend(on_level)
    on_level = Set.of(on_level.map(each => each.0))
      .keys()
      .flat_map(
        above => members_under(sample, above, with_items).map(member => filing(member, above))
      )
  }

  filings
}

fn filing(member: Member, under: Member?) -> (Member, Member?) { (member, under) }
