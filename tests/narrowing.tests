import rollup { Comparison, Figures, Refusal, Rollup }
import ./model
import ./samples {
  Sample, Sketch, category, item, names_in, names_of, picked, shop_with_sale, small_world,
  wide_store,
}

const huge = 1 << 62

test "narrowing keeps every category, and leaves the original as it was" {
  totals = shop_with_sale().totals()
  pans = totals.narrow(all_of: ["sale", "kitchen"], without: ["gifts"])
  expect names_of(pans.list_whole()) == ["pan"]
  for name in ["store", "kitchen", "sale"] {
    expect pans.figures(name) is some(Figures { total: 450, exclusive: 0, .. })
  }

  for name in ["gifts", "mugs"] {
    expect pans.tree().any(row => row.member == :category(name) and row.amount == 0)
  }

  expect pans.whole() is Figures { total: 450, children: 900, overlap: 450, .. }
  expect totals.figures("store")?.total == 850
}

test "a narrowed hierarchy can be explained, and narrowed again" {
  full_price = shop_with_sale().totals().narrow(without: ["sale"])
  expect names_of(full_price.list_whole()) == ["candle", "apron", "voucher"]
  expect full_price.whole().total == 250
  expect full_price.figures("store") is some(Figures { total: 200, children: 280, overlap: 80, .. })
  expect full_price.explain("store") is some([repeat]) and repeat.member == :item("apron")
  expect names_of(full_price.narrow(any_of: ["mugs", "kitchen"]).list_whole()) == ["apron"]
}

test "narrowing by no conditions keeps every item, and by conditions that clash keeps none" {
  totals = shop_with_sale().totals()
  expect totals.narrow([], [], []).list_whole().size == 5
  expect totals.narrow().tree() == totals.tree()
  expect totals.narrow(all_of: ["gifts"], without: ["gifts"]).list_whole().is_empty()
}

test "narrowing names the first unknown category, looking in any, then all, then without" {
  totals = shop_with_sale().totals()
  expect totals.narrow(["gifts"], ["Sale"], ["toys"]) fails :unknown_category("Sale")
  expect totals.narrow(["gifts", "z", "a"], ["Sale"], ["toys"]) fails :unknown_category("z")
  expect totals.narrow(all_of: ["gifts"], without: ["gifts", ""]) fails :unknown_category("")
}

test "narrowing is refused if a figure only fit because of an item that's left out" {
  categories = [category("books"), category("returns", ["books"])]
  refund = item("z", -huge, ["books", "returns"])
  filed = Rollup.new(categories, [item("x", huge, ["books"]), item("y", huge, ["books"]), refund])
  expect filed.narrow(without: ["returns"]) fails :overflow(some("books"))
  expect filed.narrow(without: ["returns", "toys"]) fails :unknown_category("toys")

  unfiled = Rollup.new(categories, [item("x", huge, []), item("y", huge, ["books"]), refund])
  expect unfiled.narrow(without: ["returns"]) fails :overflow(none)
  expect "{Refusal.overflow("books\n")}"
    == "a figure of 'books\u{fffd}' (total, exclusive, own, children or overlap) doesn't fit in an Int"
}

fn expect_same_as_rebuilt(sample: Sample, any_of: [Text], all_of: [Text], without: [Text]) {
  original = sample.totals()
  rebuilt = model.narrowed(sample, any_of, all_of, without).totals() catch :overflow(place) {
    expect original.narrow(any_of, all_of, without) fails :overflow(place)
    return
  }

  narrowed = original.narrow(any_of, all_of, without)
  names = sample.categories.map(each => each.name)
  expect narrowed.list_whole() == rebuilt.list_whole() and narrowed.whole() == rebuilt.whole()
  expect narrowed.explain_whole() == rebuilt.explain_whole()
  expect narrowed.tree() == rebuilt.tree() and narrowed.tree_text() == rebuilt.tree_text()
  expect comparison(narrowed, names) == comparison(rebuilt, names)
  for name in names {
    expect narrowed.figures(name) == rebuilt.figures(name)
    expect narrowed.explain(name) == rebuilt.explain(name)
    expect narrowed.list(name) == rebuilt.list(name)
    expect narrowed.list(name, only_exclusive: true) == rebuilt.list(name, only_exclusive: true)
  }
}

fn comparison(totals: Rollup, names: [Text]) -> Comparison? {
  totals.compare(names) catch :comparison_overflow { return none }
}

test "narrowing is the same as building from the model's items" (
  sketch: Sketch,
  any_of: List<u8>,
  all_of: List<u8>,
  without: List<u8>,
) {
  sample = sketch.sample()

  // Long lists seldom keep anything, so their first names are tried too.
  for most in [1, 2, max(any_of.size, max(all_of.size, without.size))] {
    [a, b, c] = [any_of, all_of, without].map(
      picks => picked(sample.categories, picks.first_items(most))
    ) else panic("there are three lists")
    expect_same_as_rebuilt(sample, a, b, c)
  }
}

test "narrowing is the same as building again, for every hierarchy of five categories" {
  // Each list goes round a different number of sets, so that none follows the links' bits.
  for links in 0..1024 {
    expect_same_as_rebuilt(
      small_world(links),
      names_in(links % 31),
      names_in(links % 13),
      names_in(links % 5 * 4),
    )
  }
}

test "narrowing to all of many categories leaves out an item that's under just most" {
  width = each(63, 64, 65, 130)
  var sample = wide_store(width)
  aisles = List.filled_by(width, n => "aisle {n}")
  sample.items.push(item("not the first", 5, copy aisles[1..]))
  sample.items.push(item("not the last", 7, copy aisles[..width - 1]))
  narrowed = sample.totals().narrow(all_of: aisles + aisles)
  expect names_of(narrowed.list_whole()) == ["apron", "blue mug"]
}

test "narrowing huge amounts is refused exactly when building again would be" {
  categories = [
    category("store"),
    category("a", ["store"]),
    category("b", ["store"]),
    category("sale"),
  ]
  places: List<List<Text>> = [[], ["a"], ["b"], ["a", "b"], ["a", "sale"], ["a", "b", "sale"]]
  items = places.map(place => item(place.join(" "), each(-1, 0, 1) * huge, place))
  _ = Rollup.new(categories, items) catch :overflow(_) { return }
  expect_same_as_rebuilt(Sample { categories, items }, [], [], ["sale"])
}
