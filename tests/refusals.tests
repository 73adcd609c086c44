import rollup { Category, Item, Problem, Rollup }
import ./samples { category, chain, item, similar_names }

fn refusal(categories: [Category], items: [Item] = []) -> Problem? {
  _ = Rollup.new(categories, items) catch problem { return problem }
  none
}

fn message(categories: [Category], items: [Item] = []) -> Text? {
  refusal(categories, items).map(problem => "{problem}")
}

test "a loop is named, without the categories that only lead into it" {
  categories = [
    category("mugs", ["gifts"]),
    category("gifts", ["store", "sale"]),
    category("sale", ["winter"]),
    category("winter", ["gifts"]),
    category("store"),
  ]

  expect refusal(categories) == :category_loop(["gifts", "sale", "winter"])
  expect message(categories)
    == "the categories form a loop: 'gifts' is under 'sale' is under 'winter' is under 'gifts'"
}

test "a category under itself is a loop" {
  expect refusal([category("a", ["a"])]) == :category_loop(["a"])
}

test "a very long loop is named in full" {
  var categories = chain(50_000)
  categories[0].parents = ["c49999"]
  expect refusal(categories) is some(:category_loop(names)) and names.size == 50_000

  links = List.filled_by(50_001, n => "'c{(50_000 - n) % 50_000}'").join(" is under ")
  expect message(categories) == "the categories form a loop: {links}"
}

test "a loop is named without the long path that leads into it" {
  var categories = chain(20)
  categories[0].parents = ["c1"]
  categories.reverse()
  expect refusal(categories) == :category_loop(["c1", "c0"])
}

// Takes away categories that have no parents left, for as long as there are any.
fn has_loop(categories: [Category]) -> Bool {
  var left = copy categories
  for _ in categories {
    names = left.map(each => each.name)
    left.retain(each => each.parents.any(parent => names.has(parent)))
  }

  not left.is_empty()
}

test "four categories are refused exactly when they have a loop, however they're linked" {
  set_time_limit(120s)
  names: List<Text> = ["a", "b", "c", "d"]
  for links in 0..1 << 16 {
    var categories = names.map(name => category(name))
    for bit in 0..16 {
      if ((links >> bit) & 1) == 1 { categories[bit / 4].parents.push(names[bit % 4]) }
    }

    problem = refusal(categories)
    expect (problem is not none) == has_loop(categories)
    if problem is none { continue }

    some(:category_loop(ring)) = problem else panic("only a loop can be wrong here")
    expect not ring.is_empty() and Set.of(ring).size == ring.size
    for at, name in ring {
      next = ring[(at + 1) % ring.size]
      expect categories.any(each => each.name == name and each.parents.has(next))
    }
  }
}

test "a name that's used twice is refused" {
  expect message([category("a"), category("a")]) == "there are two categories named 'a'"
  expect message([category("a"), category("b")], [item("mug", 5, ["a"]), item("mug", 5, ["b"])])
    == "there are two items named 'mug'"
}

test "a category that doesn't exist is refused" {
  expect message([category("a", ["A"])]) == "the category 'a' is under 'A', which isn't a category"
  expect message([category("a")], [item("mug", 5, ["a", ""])])
    == "the item 'mug' is under '', which isn't a category"
}

test "a name that's only similar to a category's isn't that category" {
  for name in similar_names() {
    others = similar_names().filter(other => other != name).map(other => category(other))
    expect refusal(others + [category("a", [name])]) == :unknown_parent(category: "a", parent: name)
    expect refusal(others, [item("a", 1, [name])]) == :unknown_category(item: "a", category: name)

    totals = Rollup.new(others, [])
    expect totals.figures(name) is none and totals.explain(name) is none
  }
}

test "a refusal for size says what's too large" {
  ending = "(total, exclusive, own, children or overlap) doesn't fit in an Int"
  expect message(chain(4), [item("a", Int.max_value(), ["c3"]), item("b", 1, ["c3"])])
    == "a figure of 'c3' {ending}"
  expect message([], [item("a", Int.min_value(), []), item("b", -1, [])])
    == "a figure of the whole hierarchy {ending}"
  expect "{Problem.too_many_categories}"
    == "there are more than 2^30 categories, or links between them"
}

test "input that has only one meaning is accepted" {
  expect refusal([]) is none
  expect refusal([category("b", ["a", "a"]), category("a")], [item("a", 1, ["b", "b"])]) is none
}

test "an overflow of the children's sum isn't blamed on the amounts, which fit" {
  categories = [category("store"), category("a", ["store"]), category("b", ["store"])]
  expect message(categories, [item("huge", 1 << 62, ["a", "b"])]) is some(text)
    and text.contains("children")
    and not text.contains("the amounts under 'store' add up")
}
