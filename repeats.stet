// Explains an overlap, by naming the shared parts that it comes from.

part of rollup

// Something that's counted more than once in a category's own items and its children's totals.
pub data Repeat {
  member: Member,
  // For a category, this is its exclusive total. What's under it and also filed elsewhere may be
  // repeated a different number of times, so that has its own entry.
  amount: Int,
  // Whether it's an item that's filed directly under the category that's being explained.
  is_own: Bool,
  // The children whose totals include it, sorted by name.
  through: List<Text>,
}

// How many times it's counted, which is at least two.
pub fn Repeat.times(self) -> Int {
  claim result == @count()

  Int(@is_own) + @through.size
}

// What it adds to the overlap. That may not fit in an Int, if other repeats cancel it out.
pub fn Repeat.excess(self) -> i128 {
  claim if @matters() { result == @exact_excess() }

  i128(@amount) * (@times() - 1)
}

Repeat is Shown {
  fn text(self) -> Text {
    what = match @member {
      :category(name) => "the category '{name}'"
      :item(name) => "the item '{name}'"
    }

    directly = if @is_own { "directly and " } else { "" }
    children = @through.map(child => "'{child}'").join(", ")
    "{what} ({@amount.with_commas()}) is counted {@times()} times: {directly}through {children}"
  }
}

// Says why a category's own items and its children don't add up to its total. The repeats' excesses
// add up to its overlap, and the largest come first, whatever their sign. It returns none if
// there's no such category. A call can take about as long as `Rollup.new` did, or longer if its
// answer is very large.
pub fn Rollup.explain(self, category: Str) -> List<Repeat>? {
  claim never panics except [Rollup.categories_within]
  claim (result is not none) == (@figures(category) is not none)
  claim if result is some(repeats) and @figures(category) is some(figures) {
    repeats.sum(repeat => repeat.exact_excess()) == figures.overlap and every repeat in repeats {
      @is_true(repeat, @hierarchy.numbers[category]) and repeat.matters()
    }
  }

  claim if result is some(repeats) { @has_each_repeat_once(repeats, @hierarchy.numbers[category]) }
  claim if result is some(repeats) { are_in_order(repeats) }

  @repeats_in(try @hierarchy.numbers.get(category))
}

// Says why the top-level categories don't add up to the whole.
pub fn Rollup.explain_whole(self) -> List<Repeat> {
  claim never panics except [Rollup.categories_within]
  claim result.sum(repeat => repeat.exact_excess()) == @whole().overlap
  claim every repeat in result { @is_true(repeat, top) and repeat.matters() }
  claim @has_each_repeat_once(result, top)
  claim are_in_order(result)

  @repeats_in(top)
}

fn Rollup.repeats_in(self, category: Size) -> List<Repeat> {
  proved require category < @hierarchy.names.size
  claim result.sum(repeat => repeat.exact_excess()) == overlap_of(@hierarchy.shape, category)
  claim every repeat in result { @is_true(repeat, category) and repeat.matters() }
  claim @has_each_repeat_once(result, category)
  claim are_in_order(result)

  within = @categories_within(category)
  var repeats = @shared_branches(within, category)
  repeats.append(@shared_items(within, category))
  proof overlap.overlap_is_excesses(@hierarchy.shape, category)
  repeats.sort_with(is_larger)
  prove repeats.sorted(is_larger)
  prove every repeat in repeats { repeat.matters() }
  repeats
}

fn is_larger(a: Repeat, b: Repeat) -> Bool { a.excess().abs() > b.excess().abs() }

// Returns the category and all that are under it, nearest first.
fn Rollup.categories_within(self, category: Size) -> List<Size> {
  proved require category < @hierarchy.names.size
  claim are_all_within(@hierarchy.shape, result, category)

  // This index stays guarded, since `reachable` doesn't claim what it passes to the closure.
  found = graph.reachable([category], each => @hierarchy.children[each])
  within = found.keys()
  prove every each in within { each < @hierarchy.children.size }
  prove every each in within {
    every child in @hierarchy.children[each] { found.has(child) }
  }

  prove every each in found { within.has(each) }
  proof search_is_exact(@hierarchy, within, category)
  within
}

// Returns the repeats among these categories. Only one with several parents can be a repeat.
fn Rollup.shared_branches(self, within: [Size], category: Size) -> List<Repeat> {
  proved require are_all_within(@hierarchy.shape, within, category)
  claim result.sum(repeat => repeat.exact_excess())
    == range_list(0, @hierarchy.shape.parents.size)
      .sum(branch => branch_excess(@hierarchy.shape, branch, category))
  claim every repeat in result { @is_true(repeat, category) and repeat.matters() }
  claim every member: Member {
    entries_for(result, member) == Int(member is :category(_) and @is_repeated(member, category))
  }

  shape = @hierarchy.shape
  var repeats = List<Repeat>()
  for done, below in within {
    invariant repeats.sum(repeat => repeat.exact_excess())
      == within[..done].sum(branch => branch_excess(shape, branch, category))
    invariant every member: Member {
      entries_for(repeats, member) == Int(
        member is :category(name)
          and @is_repeated(member, category)
          and within[..done].has(@hierarchy.numbers[name])
      )
    }

    if below == category or shape.parents[below].size == 1 {
      proof plain_branch_adds_nothing(shape, below, category)
      continue
    }

    if @branch_repeat(below, category) is some(repeat) { repeats.push(repeat) }
  }

  proof only_branches_within_add(shape, within, category)
  repeats
}

fn Rollup.branch_repeat(self, branch: Size, category: Size) -> Repeat? {
  proved require category < branch < @hierarchy.names.size
  claim excess_of(result) == branch_excess(@hierarchy.shape, branch, category)
  claim if result is some(repeat) { @is_true(repeat, category) and repeat.matters() }
  claim if result is some(repeat) { repeat.member == :category(@hierarchy.names[branch]) }

  amount = @by_number[branch].exclusive
  if amount == 0 { return none }

  parents = @hierarchy.shape.parents[branch]
  var through = children_on_paths(@hierarchy.shape, parents, category)
  if parents.has(category) { through.push(branch) }
  if through.size < 2 { return none }

  Repeat {
    member: :category(@hierarchy.names[branch]),
    amount,
    is_own: false,
    through: @sorted_names(through),
  }
}

// Returns the repeats among these categories' items. Only one that's in several can be a repeat.
fn Rollup.shared_items(self, within: [Size], category: Size) -> List<Repeat> {
  proved require are_all_within(@hierarchy.shape, within, category)
  claim result.sum(repeat => repeat.exact_excess())
    == @hierarchy.shape.items.sum(item => item_excess(@hierarchy.shape, item, category))
  claim every repeat in result { @is_true(repeat, category) and repeat.matters() }
  claim every member: Member {
    entries_for(result, member) == Int(member is :item(_) and @is_repeated(member, category))
  }

  shape = @hierarchy.shape
  var shared = Set<Size>()
  for done, below in within {
    invariant every number in shared { number < shape.items.size }
    invariant every each in within[..done] {
      every number in @hierarchy.items[each] {
        shape.items[number].categories.size <= 1 or shared.has(number)
      }
    }

    shared.extend(@hierarchy.items[below].filter(item => shape.items[item].categories.size > 1))
  }

  numbers = shared.keys()
  proof only_shared_items_add(@hierarchy, within, numbers, category)
  var repeats = List<Repeat>()
  for done, number in numbers {
    invariant repeats.sum(repeat => repeat.exact_excess())
      == numbers[..done].sum(each => excess_at(shape, each, category))
    invariant every member: Member {
      entries_for(repeats, member) == Int(any each in numbers[..done] {
        member == :item(@hierarchy.item_names[each]) and excess_at(shape, each, category) != 0
      })
    }

    if @item_repeat(number, category) is some(repeat) { repeats.push(repeat) }
  }

  repeats
}

fn Rollup.item_repeat(self, number: Size, category: Size) -> Repeat? {
  proved require number < @hierarchy.item_names.size
  claim excess_of(result) == excess_at(@hierarchy.shape, number, category)
  claim if result is some(repeat) { @is_true(repeat, category) and repeat.matters() }
  claim if result is some(repeat) { repeat.member == :item(@hierarchy.item_names[number]) }

  item = @hierarchy.shape.items[number]
  if item.amount == 0 { return none }

  is_own = item.categories.has(category)
  through = children_on_paths(@hierarchy.shape, item.categories, category)
  if Int(is_own) + through.size < 2 { return none }

  Repeat {
    member: :item(@hierarchy.item_names[number]),
    amount: item.amount,
    is_own,
    through: @sorted_names(through),
  }
}

// Returns the children of `category` that the paths from `starts` go through before they meet. If
// they meet below it there are none, and any repeat belongs to the branch where they met.
fn children_on_paths(shape: Shape, starts: [Size], category: Size) -> List<Size> {
  claim are_distinct(result) and every child in result { shape.is_child(child, category) }
  claim if meets_below(shape, starts, category) {
    result.is_empty() and not starts.has(category)
  } else {
    Int(starts.has(category)) + result.size == shape.times_counted(starts, category)
      and every child in 0..shape.parents.size {
        result.has(child) == (shape.is_child(child, category) and shape.is_under(starts, child))
      }
  }

  paths = climb(shape, starts)
  children = paths.passed.filter(passed => shape.parents[passed].has(category))
  proof if paths.meeting > category {
    overlap.gate_decides(shape, starts, paths.meeting, category)
  } else {
    sum_over_range(
      children,
      shape.parents.size,
      _ => 1,
      child => Int(shape.is_child(child, category) and shape.is_under(starts, child)),
    )
  }

  children
}

fn Rollup.sorted_names(self, categories: [Size]) -> List<Text> {
  claim result.size == categories.size and result.is_sorted()
  claim every category in categories {
    category < @hierarchy.names.size and result.has(@hierarchy.names[category])
  }

  claim if are_distinct(categories) and not categories.has(top) {
    result.all_distinct(name => name)
  }

  claim every name in result {
    any category in categories { @hierarchy.names[category] == name }
  }

  categories.map(category => @hierarchy.names[category]).sorted()
}

// The claims are written in terms of these definitions, which are never compiled.

spec fn Repeat.count(self) -> Int { Int(@is_own) + @through.size }

spec fn Repeat.exact_excess(self) -> Int { max(@count() - 1, 0) * @amount }

spec fn excess_of(repeat: Repeat?) -> Int {
  if repeat is some(each) { each.exact_excess() } else { 0 }
}

spec fn Repeat.matters(self) -> Bool { @count() > 1 and @amount != 0 }

spec fn are_in_order(repeats: [Repeat]) -> Bool {
  every at in 1..repeats.size {
    repeats[at - 1].exact_excess().abs() >= repeats[at].exact_excess().abs()
  }
}

spec fn Rollup.has_each_repeat_once(self, repeats: [Repeat], category: Size) -> Bool {
  every member: Member {
    entries_for(repeats, member) == Int(@is_repeated(member, category))
  }
}

spec fn entries_for(repeats: [Repeat], member: Member) -> Int {
  repeats.count(repeat => repeat.member == member)
}

// Whether a member has an amount, is counted more than once, and doesn't belong to one lower
// category alone.
spec fn Rollup.is_repeated(self, member: Member, category: Size) -> Bool {
  shape = @hierarchy.shape
  match member {
    :category(name) =>
      @hierarchy.numbers.get(name) is some(number) and branch_excess(shape, number, category) != 0
    :item(name) => any number, each in @hierarchy.item_names {
      each == name and excess_at(shape, number, category) != 0
    }
  }
}

// Whether a repeat has the name and amount of a real category or item, and says just where that's
// counted.
spec fn Rollup.is_true(self, repeat: Repeat, category: Size) -> Bool {
  shape = @hierarchy.shape
  match repeat.member {
    :category(name) => @hierarchy.numbers.get(name) is some(number)
      and repeat.amount == shape.exclusive_of(shape.items, number)
      and not repeat.is_own
      and @are_children_over(repeat.through, [number], category)
    :item(name) => any number, item in shape.items {
      @hierarchy.item_names[number] == name
        and repeat.amount == item.amount
        and repeat.is_own == item.categories.has(category)
        and @are_children_over(repeat.through, item.categories, category)
    }
  }
}

// Whether these are the sorted names of the children of `category` that are at or above any of
// `starts`.
spec fn Rollup.are_children_over(self, names: [Text], starts: [Size], category: Size) -> Bool {
  shape = @hierarchy.shape
  names.all_distinct(name => name)
    and (every at in 1..names.size { names[at - 1] <= names[at] })
    and (every name in names { @hierarchy.numbers.has(name) })
    and every child in 1..shape.parents.size {
      names.has(@hierarchy.names[child])
        == (shape.is_child(child, category) and shape.is_under(starts, child))
    }
}
