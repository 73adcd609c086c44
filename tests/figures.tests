import rollup { Category, Figures, Item, Rollup }
import ./model { WideFigures }
import ./samples {
  Sample, Sketch, category, chain, item, shop_with_garden, small_world, wide_store,
}

test "a product under both gifts and kitchen counts once in each, and once in the store" {
  totals = shop_with_garden().totals()
  expect totals.figures("gifts")?.total == 54_020
  expect totals.figures("kitchen")?.total == 54_300
  expect totals.figures("store")?.total == 654_321
  expect totals.figures("attic") is none and totals.figures("") is none
}

test "an exclusive total leaves out what can be reached another way" {
  totals = shop_with_garden().totals()
  expect totals.figures("gifts")?.exclusive == 20
  expect totals.figures("mugs")?.exclusive == 50_000
  expect totals.figures("store")?.exclusive == 654_321
}

test "the overlap is what adding up the children counts too often" {
  totals = shop_with_garden().totals()
  expect totals.figures("store")
    == Figures { total: 654_321, exclusive: 654_321, own: 1, children: 708_320, overlap: 54_000 }
  expect totals.figures("gifts")
    == Figures { total: 54_020, exclusive: 20, own: 4020, children: 50_000, overlap: 0 }
}

test "an item that's filed under a category and under its child overlaps" {
  expect Rollup.new(chain(2), [item("coin", 7, ["c0", "c1"])]).figures("c0")
    == Figures { total: 7, exclusive: 7, own: 7, children: 7, overlap: 7 }
}

test "the whole counts each item once, even one that's in no category" {
  items = [item("both", 1, ["a", "b"]), item("unfiled", 20, [])]
  totals = Rollup.new([category("a"), category("b")], items)
  expect totals.whole().total == 21 and totals.figures("a")?.total == 1
  expect Rollup.new([], []).whole().total == 0
}

fn expect_model_agrees(sample: Sample) {
  totals = sample.totals()
  for each in sample.categories {
    figures = totals.figures(each.name) else panic("every category has figures")
    expect_figures_are(figures, model.figures(sample, each.name))
  }

  expect_figures_are(totals.whole(), model.whole(sample))
}

fn expect_figures_are(figures: Figures, expected: WideFigures) {
  expect figures.total == expected.total
  expect figures.exclusive == expected.exclusive
  expect figures.own == expected.own
  expect figures.children == expected.children
  expect figures.overlap == expected.overlap
  expect i128(figures.own) + figures.children - figures.overlap == figures.total
}

test "the figures are the model's" (sketch: Sketch) { expect_model_agrees(sketch.sample()) }

test "the figures are the model's for every hierarchy of five categories" {
  for links in 0..1024 { expect_model_agrees(small_world(links)) }
}

test "an item or a branch counts toward all of its parents, however many it has" {
  width = each(6, 300)
  totals = wide_store(width).totals()
  for n in 0..width {
    expect totals.figures("aisle {n}")
      == Figures { total: 1001, exclusive: 0, own: 1, children: 1000, overlap: 0 }
  }

  expect totals.figures("store")?.total == 1001
  expect totals.figures("store")?.overlap == 1001 * (width - 1)
}

test "an item counts once, with 2^200 paths to it" {
  var categories: List<Category> = [category("left 0"), category("right 0")]
  for n in 1..=200 {
    above: List<Text> = ["left {n - 1}", "right {n - 1}"]
    categories.extend([category("left {n}", above), category("right {n}", above)])
  }

  totals = Rollup.new(categories, [item("coin", 7, ["left 200"])])
  expect totals.figures("left 0")?.total == 7 and totals.whole().total == 7
}

test "the figures are right in a very deep hierarchy" {
  totals = Rollup.new(chain(50_000), [item("coin", 7, ["c49999", "c1"])])
  expect totals.figures("c0")?.total == 7 and totals.figures("c2")?.exclusive == 0
}

test "a total that doesn't fit is refused, whatever it passes through on the way" {
  most = Int.max_value()
  var items: List<Item> = [item("a", most, ["c1"]), item("b", 1, ["c1"])]
  expect Rollup.new(chain(2), items) fails :overflow(some("c1"))

  items.push(item("refund", -1, ["c1"]))
  expect Rollup.new(chain(2), items).whole().total == most

  items.push(item("unfiled", 1, []))
  expect Rollup.new(chain(2), items) fails :overflow(none)
}

test "children whose totals add up to too much are refused, even if the total fits" {
  categories = [category("store"), category("a", ["store"]), category("b", ["store"])]
  expect Rollup.new(categories, [item("huge", Int.min_value(), ["a", "b"])]) fails :overflow(
    some("store")
  )
}

test "an overflow names its category, wherever that is" {
  name = "c{each(0..8)}"
  items = [item("a", Int.max_value(), [name]), item("b", 1, [name])]
  expect Rollup.new(chain(8), items) fails :overflow(some(name))
}

// Returns the names of the figures that don't fit in an Int.
fn overflowing(figures: WideFigures) -> List<Text> {
  named: List<(Text, i128)> = [
    ("total", figures.total),
    ("exclusive", figures.exclusive),
    ("own", figures.own),
    ("children", figures.children),
    ("overlap", figures.overlap),
  ]

  named.filter(((_, sum)) => Int.of(sum) is none).map(((name, _)) => name)
}

fn all_fit(figures: WideFigures) -> Bool { overflowing(figures).is_empty() }

test "huge amounts are exact, or else a lowest category that overflows is named" (sketch: Sketch) {
  var sample = sketch.sample()
  for edit each in sample.items { each.amount = each.amount % 4 * (Int.max_value() / 3) }
  too_large = sample.categories
    .map(each => each.name)
    .filter(name => not all_fit(model.figures(sample, name)))

  _ = sample.totals() catch problem {
    :overflow(named) = problem else panic("only an overflow can be wrong here")
    if named is some(name) {
      expect too_large.filter(each => model.is_within(sample, each, name)) == [name]
    } else {
      expect too_large.is_empty() and not all_fit(model.whole(sample))
    }

    return
  }

  expect_model_agrees(sample)
}

test "an overflow's message mentions every figure that doesn't fit" {
  categories = [
    category("store"),
    category("a", ["store"]),
    category("b", ["store"]),
    category("sale"),
  ]
  places: List<List<Text>> = [["store"], ["a"], ["b"], ["a", "b"], ["store", "a"], ["b", "sale"]]
  items = places.map(place => item(place.join(" "), each(-1, 0, 1) * Int.max_value(), place))
  sample = Sample { categories, items }

  _ = sample.totals() catch problem {
    :overflow(some(name)) = problem else return
    for figure in overflowing(model.figures(sample, name)) { expect "{problem}".contains(figure) }

    return
  }
}
