// Explains an overlap, by naming the shared parts that it comes from.

part of rollup

// Something that's counted more than once in a category's own items and its children's totals.
pub data Repeat {
  member: Member,
  // For a category, this is its exclusive total. What's under it and also filed elsewhere may be
  // repeated a different number of times, so that has its own entry.
  amount: Int,
  // Whether it's an item that's filed directly under the category that's being explained.
  is_own: Bool,
  // The children whose totals include it, sorted by name.
  through: List<Text>,
}

// How many times it's counted, which is at least two.
pub fn Repeat.times(self) -> Int { Int(@is_own) + @through.size }

// What it adds to the overlap. That may not fit in an Int, if other repeats cancel it out.
pub fn Repeat.excess(self) -> i128 { i128(@amount) * (@times() - 1) }

Repeat is Shown {
  fn text(self) -> Text {
    what = match @member {
      :category(name) => "the category '{name}'"
      :item(name) => "the item '{name}'"
    }

    directly = if @is_own { "directly and " } else { "" }
    children = @through.map(child => "'{child}'").join(", ")
    "{what} ({@amount.with_commas()}) is counted {@times()} times: {directly}through {children}"
  }
}

// Says why a category's own items and its children don't add up to its total. The repeats' excesses
// add up to its overlap, and the largest come first, whatever their sign. It returns none if
// there's no such category. At worst, a call takes about as long as `Rollup.new` did.
pub fn Rollup.explain(self, category: Str) -> List<Repeat>? {
  @repeats_in(try @hierarchy.numbers.get(category))
}

// Says why the top-level categories don't add up to the whole.
pub fn Rollup.explain_whole(self) -> List<Repeat> { @repeats_in(top) }

fn Rollup.repeats_in(self, category: Size) -> List<Repeat> {
  shape = @hierarchy.shape
  var repeats = List<Repeat>(), shared_items = Set<Size>()
  for below in graph.reachable([category], each => @hierarchy.children[each]) {
    shared_items.extend(
      @hierarchy.items[below].filter(item => shape.items[item].categories.size > 1)
    )
    parents = shape.parents[below]
    if below == category or parents.size == 1 { continue }

    var through = children_on_paths(shape, parents, category)
    if parents.has(category) { through.push(below) }
    repeats.push(Repeat {
      member: :category(@hierarchy.names[below]),
      amount: @by_number[below].exclusive,
      is_own: false,
      through: @sorted_names(through),
    })
  }

  for number in shared_items {
    item = shape.items[number]
    repeats.push(Repeat {
      member: :item(@hierarchy.item_names[number]),
      amount: item.amount,
      is_own: item.categories.has(category),
      through: @sorted_names(children_on_paths(shape, item.categories, category)),
    })
  }

  repeats.retain(repeat => repeat.times() > 1 and repeat.amount != 0)
  repeats.sort_with((a, b) => a.excess().abs() > b.excess().abs())
  repeats
}

// Returns the children of `category` that the paths from `starts` go through before they meet. If
// they meet below it there are none, and any repeat belongs to the branch where they met.
fn children_on_paths(shape: Shape, starts: [Size], category: Size) -> List<Size> {
  climb(shape, starts).passed.filter(passed => shape.parents[passed].has(category))
}

fn Rollup.sorted_names(self, categories: [Size]) -> List<Text> {
  categories.map(category => @hierarchy.names[category]).sorted()
}
