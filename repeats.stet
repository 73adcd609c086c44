// Explains an overlap, by naming the shared parts that it comes from. core/gates.stet finds the
// branch, if any, that stands for each item. A climb from that branch, or from an item that's
// behind none, then finds the children that it's counted through.

part of rollup

// Something that's counted more than once in a category's own items and its children's totals.
pub data Repeat {
  member: Member,
  // For a category, this is the items for which every path from the explained category goes through
  // it. Its other items may be repeated a different number of times, so they have their own
  // entries. If that sum doesn't fit in an Int, each of its items has an entry instead.
  amount: Int,
  // Whether it's an item that's filed directly under the category that's being explained.
  is_own: Bool,
  // The children whose totals include it, sorted by name.
  through: List<Text>,
}

// How many times it's counted, which is at least two.
pub fn Repeat.times(self) -> Int {
  claim result == @count()

  Int(@is_own) + @through.size
}

// What it adds to the overlap. That may not fit in an Int, if other repeats cancel it out.
pub fn Repeat.excess(self) -> i128 {
  claim if @matters() { result == @exact_excess() }

  i128(@amount) * (@times() - 1)
}

Repeat is Shown {
  fn text(self) -> Text {
    what = match @member {
      :category(name) => "the category {safely_quoted(name)}"
      :item(name) => "the item {safely_quoted(name)}"
    }

    directly = if @is_own { "directly and " } else { "" }
    children = @through.map(child => safely_quoted(child)).join(", ")
    "{what} ({@amount.with_commas()}) is counted {@times()} times: {directly}through {children}"
  }
}

// Says why a category's own items and its children don't add up to its total. The repeats' excesses
// add up to its overlap, and the largest come first, whatever their sign. Nothing outside the
// category changes them. It returns none if there's no such category. A call can take about as long
// as `Rollup.new` did, or longer if its answer is very large.
pub fn Rollup.explain(self, category: Str) -> List<Repeat>? {
  claim never panics except [Rollup.categories_within]
  claim (result is not none) == (@figures(category) is not none)
  claim if result is some(repeats) and @figures(category) is some(figures) {
    repeats.sum(repeat => repeat.exact_excess()) == figures.overlap and every repeat in repeats {
      @is_true(repeat, @hierarchy.numbers[category]) and repeat.matters()
    }
  }

  claim if result is some(repeats) { @has_each_repeat_once(repeats, @hierarchy.numbers[category]) }
  claim if result is some(repeats) { are_in_order(repeats) }

  @repeats_in(try @hierarchy.numbers.get(category))
}

// Says why the top-level categories don't add up to the whole.
pub fn Rollup.explain_whole(self) -> List<Repeat> {
  claim never panics except [Rollup.categories_within]
  claim result.sum(repeat => repeat.exact_excess()) == @whole().overlap
  claim every repeat in result { @is_true(repeat, top) and repeat.matters() }
  claim @has_each_repeat_once(result, top)
  claim are_in_order(result)
  claim every repeat in result {
    if repeat.member is :category(name) { @figures(name)?.exclusive == repeat.amount }
  }

  prove every gate in 1..@hierarchy.names.size {
    amount_behind(@hierarchy.shape, gate, top) == @by_number[gate].exclusive
  } by {
    behind.whole_has_exclusive_amounts(@hierarchy.shape, gate)
  }

  @repeats_in(top)
}

fn Rollup.repeats_in(self, category: Size) -> List<Repeat> {
  proved require category < @hierarchy.names.size
  claim result.sum(repeat => repeat.exact_excess()) == overlap_of(@hierarchy.shape, category)
  claim every repeat in result { @is_true(repeat, category) and repeat.matters() }
  claim @has_each_repeat_once(result, category)
  claim are_in_order(result)

  within = @categories_within(category)
  gated = items_by_gate(@hierarchy, within, category)
  var repeats = @branch_repeats_within(within, gated, category)
  repeats.append(@item_repeats(gated.behind_none, :own_paths, category, category))
  proof @gates_cover_all(within, category)

  // The sort is stable, so repeats that tie stay as they were found. The branches are first, in the
  // order of `within`, and items that are listed singly have their branch's place. The other items
  // follow, by the first category in `within` that has them, and then in the order they were given.
  repeats.sort_with(is_larger)
  prove repeats.sorted(is_larger)
  prove every repeat in repeats { repeat.matters() }
  repeats
}

fn is_larger(a: Repeat, b: Repeat) -> Bool { a.excess().abs() > b.excess().abs() }

// Returns the category and all that are under it, nearest first, and siblings as they were given.
fn Rollup.categories_within(self, category: Size) -> List<Size> {
  proved require category < @hierarchy.names.size
  claim are_all_within(@hierarchy.shape, result, category)

  // This index stays guarded, since `reachable` doesn't claim what it passes to the closure.
  found = graph.reachable([category], each => @hierarchy.children[each])
  within = found.keys()
  prove every each in within { each < @hierarchy.children.size }
  prove every each in within {
    every child in @hierarchy.children[each] { found.has(child) }
  }

  prove every each in found { within.has(each) }
  proof search_is_exact(@hierarchy, within, category)
  within
}

// Returns the repeats for the branches below `category`. Only one with several parents can have
// any.
fn Rollup.branch_repeats_within(
  self,
  within: [Size],
  gated: GatedItems,
  category: Size,
) -> List<Repeat> {
  proved require are_all_within(@hierarchy.shape, within, category)
  proved require every gate: Size {
    are_items_of(@hierarchy.shape, gated.at(gate, category), gate, category)
  }

  claim @are_repeats_below(result, within, category)

  shape = @hierarchy.shape
  var repeats = List<Repeat>()
  for done, gate in within {
    invariant @are_repeats_below(repeats, within[..done], category)

    if gate == category { continue }
    if shape.parents[gate].size == 1 {
      proof overlap.plain_branch_adds_nothing(shape, gate, category)
      continue
    }

    repeats.append(@branch_repeats(gate, gated.behind_branch.get(gate) else [], category))
  }

  repeats
}

// Returns a repeat for a branch that's the gate of these items, or if their sum is too large, for
// each of them. They're all counted through the same children as the branch.
fn Rollup.branch_repeats(self, branch: Size, items: [Size], category: Size) -> List<Repeat> {
  proved require category < branch < @hierarchy.names.size
    and @hierarchy.shape.parents[branch].size > 1
  proved require are_items_of(@hierarchy.shape, items, branch, category)
  claim @are_repeats_at(result, branch, category)

  shape = @hierarchy.shape
  proof overlap.items_follow_branch(shape, branch, category)
  proof overlap.branch_has_its_items(shape, items, branch, category)
  sum = amount_of(shape, items)
  if sum == 0 { return [] }

  parents = shape.parents[branch]
  var children = children_on_paths(shape, parents, category)

  // These are children of `category`. The climb began above the branch, so it missed the branch
  // itself, which is one of them too if it's directly under `category`.
  if parents.has(category) { children.push(branch) }
  prove children.size == shape.times_counted(parents, category)
  if children.size < 2 { return [] }

  through = @sorted_names(children)
  prove @are_children_over(through, [branch], category)
  amount = Int.of(sum) else return @item_repeats(items, :with_branch(through), branch, category)
  [Repeat { member: :category(@hierarchy.names[branch]), amount, is_own: false, through }]
}

// How the items that have one gate come to be counted in the explained category.
type Route =
  // They're behind no branch, so each is counted wherever its own paths lead.
  | own_paths
  // They're behind a branch that's listed singly, and all are counted through these children.
  | with_branch(List<Text>)

// Returns the repeats among the items that have this gate.
fn Rollup.item_repeats(
  self,
  items: [Size],
  route: Route,
  gate: Size,
  category: Size,
) -> List<Repeat> {
  proved require @is_route_of(route, gate, category)
  proved require are_items_of(@hierarchy.shape, items, gate, category)
  claim @are_repeats_at(result, gate, category)

  var repeats = List<Repeat>()
  for done, number in items {
    invariant @are_repeats_for(repeats, items[..done], category)

    if @item_repeat(number, route, category) is some(repeat) { repeats.push(repeat) }
  }

  proof @items_settle_gate(repeats, items, gate, category)
  repeats
}

fn Rollup.item_repeat(self, number: Size, route: Route, category: Size) -> Repeat? {
  spec shape = @hierarchy.shape
  spec gate = gate_of(shape, shape.items[number].categories, category)

  proved require number < shape.items.size
    and shape.is_under(shape.items[number].categories, category)
  proved require @is_route_of(route, gate, category)
  claim excess_of(result) == item_excess(shape, number, category)
  claim (result is not none) == is_repeated_item(shape, shape.items[number], category)
  claim if result is some(repeat) { @is_true(repeat, category) and repeat.matters() }
  claim if result is some(repeat) { repeat.member == :item(@hierarchy.item_names[number]) }

  item = @hierarchy.shape.items[number]
  if item.amount == 0 { return none }

  (is_own, through) = match route {
    :own_paths => {
      is_direct = item.categories.has(category)
      children = children_on_paths(@hierarchy.shape, item.categories, category)
      if Int(is_direct) + children.size < 2 { return none }
      (is_direct, @sorted_names(children))
    }
    :with_branch(names) => {
      proof behind.is_counted_alike(shape, item.categories, gate, category)
      (false, copy names)
    }
  }

  Repeat { member: :item(@hierarchy.item_names[number]), amount: item.amount, is_own, through }
}

// Returns the children of `category` that the paths from `starts` go through. They mustn't be
// behind a lower category, since the climb would stop there.
fn children_on_paths(shape: Shape, starts: [Size], category: Size) -> List<Size> {
  proved require are_some_before(starts, shape.parents.size)
  proved require shape.is_under(starts, category) and gate_of(shape, starts, category) == category
  claim are_distinct(result) and every child in result { shape.is_child(child, category) }
  claim Int(starts.has(category)) + result.size == shape.times_counted(starts, category)
  claim every child in 0..shape.parents.size {
    result.has(child) == (shape.is_child(child, category) and shape.is_under(starts, child))
  }

  paths = climb(shape, starts)
  proof behind.paths_meet_above(shape, starts, paths.meeting, category)
  children = paths.passed.filter(passed => shape.parents[passed].has(category))
  proof sum_over_range(
    children,
    shape.parents.size,
    _ => 1,
    child => Int(shape.is_child(child, category) and shape.is_under(starts, child)),
  )

  children
}

fn Rollup.sorted_names(self, categories: [Size]) -> List<Text> {
  claim result.size == categories.size and result.is_sorted()
  claim every category in categories {
    category < @hierarchy.names.size and result.has(@hierarchy.names[category])
  }

  claim if are_distinct(categories) and not categories.has(top) {
    result.all_distinct(name => name)
  }

  claim every name in result {
    any category in categories { @hierarchy.names[category] == name }
  }

  categories.map(category => @hierarchy.names[category]).sorted()
}

// The claims are written in terms of these definitions, which are never compiled.

spec fn Repeat.count(self) -> Int { Int(@is_own) + @through.size }

spec fn Repeat.exact_excess(self) -> Int { max(@count() - 1, 0) * @amount }

spec fn excess_of(repeat: Repeat?) -> Int {
  if repeat is some(each) { each.exact_excess() } else { 0 }
}

spec fn Repeat.matters(self) -> Bool { @count() > 1 and @amount != 0 }

spec fn are_in_order(repeats: [Repeat]) -> Bool {
  every at in 1..repeats.size {
    repeats[at - 1].exact_excess().abs() >= repeats[at].exact_excess().abs()
  }
}

spec fn Rollup.has_each_repeat_once(self, repeats: [Repeat], category: Size) -> Bool {
  every member: Member {
    entries_for(repeats, member) == Int(@is_repeated(member, category))
  }
}

spec fn entries_for(repeats: [Repeat], member: Member) -> Int {
  repeats.count(repeat => repeat.member == member)
}

spec fn Rollup.is_repeated(self, member: Member, category: Size) -> Bool {
  shape = @hierarchy.shape
  match member {
    :category(name) =>
      @hierarchy.numbers.get(name) is some(number) and is_repeated_branch(shape, number, category)
    :item(name) => any number, item in shape.items {
      @hierarchy.item_names[number] == name and is_repeated_item(shape, item, category)
    }
  }
}

// Whether a branch is counted more than once, is behind no other, and has an amount that fits.
spec fn is_repeated_branch(shape: Shape, branch: Size, category: Size) -> Bool {
  parents = shape.parents.get(branch) else return false
  amount = amount_behind(shape, branch, category)
  shape.times_counted(parents, category) > 1
    and gate_of(shape, parents, category) == category
    and amount != 0
    and fits(amount)
}

// Whether an item is counted more than once, has an amount, and has no branch to stand for it.
spec fn is_repeated_item(shape: Shape, item: FiledItem, category: Size) -> Bool {
  gate = gate_of(shape, item.categories, category)
  shape.times_counted(item.categories, category) > 1
    and item.amount != 0
    and (gate == category or not fits(amount_behind(shape, gate, category)))
}

// Whether a repeat has the name and amount of a real category or item, and says just where that's
// counted.
spec fn Rollup.is_true(self, repeat: Repeat, category: Size) -> Bool {
  shape = @hierarchy.shape
  match repeat.member {
    :category(name) => @hierarchy.numbers.get(name) is some(number)
      and repeat.amount == amount_behind(shape, number, category)
      and not repeat.is_own
      and @are_children_over(repeat.through, [number], category)
    :item(name) => any number, item in shape.items {
      @hierarchy.item_names[number] == name
        and repeat.amount == item.amount
        and repeat.is_own == item.categories.has(category)
        and @are_children_over(repeat.through, item.categories, category)
    }
  }
}

// Whether these are the sorted names of the children of `category` that are at or above any of
// `starts`.
spec fn Rollup.are_children_over(self, names: [Text], starts: [Size], category: Size) -> Bool {
  shape = @hierarchy.shape
  names.all_distinct(name => name)
    and (every at in 1..names.size { names[at - 1] <= names[at] })
    and (every name in names { @hierarchy.numbers.has(name) })
    and every child in 1..shape.parents.size {
      names.has(@hierarchy.names[child])
        == (shape.is_child(child, category) and shape.is_under(starts, child))
    }
}
