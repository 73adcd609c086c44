import rollup { Comparison, Refusal, Rollup }
import ./model
import ./samples {
  Sample, Sketch, category, item, names_in, names_of, picked, shop_with_sale, small_world,
  wide_store,
}

const huge = 1 << 62

fn figures(comparison: Comparison) -> (Int, Int, Int, Int) {
  (comparison.total, comparison.exclusive, comparison.sum, comparison.overlap)
}

fn lines(comparison: Comparison) -> List<Text> {
  comparison.parts.map(part => "{part} ({names_of(part.items).join(", ")})")
}

test "two categories can have more to themselves together than they do apart" {
  comparison = shop_with_sale().totals().compare(["gifts", "kitchen"])
  expect figures(comparison) == (850, 200, 1130, 280)
  expect lines(comparison) == [
    "under just 'kitchen': 450 in 1 item (pan)",
    "under just 'gifts', 'kitchen': 280 in 2 items (apron, blue mug)",
    "under just 'gifts': 120 in 1 item (candle)",
  ]
}

test "a name that's chosen twice counts at its first place, and a tie goes to the earlier item" {
  comparison = shop_with_sale().totals().compare(["mugs", "gifts", "mugs", "sale"])
  expect figures(comparison) == (850, 320, 1250, 400)
  expect lines(comparison) == [
    "under just 'sale': 450 in 1 item (pan)",
    "under just 'gifts': 200 in 2 items (candle, apron)",
    "under just 'mugs', 'gifts', 'sale': 200 in 1 item (blue mug)",
  ]
}

test "the largest parts come first whatever their sign, and a part of 0 is kept" {
  var sample = shop_with_sale()
  sample.items.extend([item("refund", -120, ["gifts"]), item("recall", -900, ["mugs"])])
  comparison = sample.totals().compare(["gifts", "kitchen"])
  expect figures(comparison) == (-170, -820, -790, -620)
  expect lines(comparison) == [
    "under just 'gifts', 'kitchen': -620 in 3 items (apron, blue mug, recall)",
    "under just 'kitchen': 450 in 1 item (pan)",
    "under just 'gifts': 0 in 2 items (candle, refund)",
  ]
}

test "comparing no categories gives zeros and no parts" {
  expect shop_with_sale().totals().compare([])
    == Comparison { total: 0, exclusive: 0, sum: 0, overlap: 0, parts: [] }
}

test "a comparison names the first unknown category" {
  totals = shop_with_sale().totals()
  expect totals.compare(["gifts", "toys", "Sale"]) fails :unknown_category("toys")
  expect totals.compare([""]) fails :unknown_category("")
}

test "a comparison's text has commas in its numbers, and no newline from a name" {
  items = List.filled_by(1200, n => item("i{n}", -2, ["it's\n"]))
  comparison = Rollup.new([category("it's\n")], items).compare(["it's\n"])
  expect "{comparison.parts[0]}" == "under just 'it's\u{fffd}': -2,400 in 1,200 items"
  expect "{Refusal.unknown_category("it's\n")}" == "'it's\u{fffd}' isn't a category"
  expect "{Refusal.comparison_overflow}"
    == "a figure of the comparison (total, exclusive, sum, overlap or a part) doesn't fit in an Int"
}

test "a part that doesn't fit is refused, even if the four figures do" {
  totals = Rollup.new(
    [category("books"), category("returns", ["books"])],
    [
      item("x", huge, ["books"]),
      item("y", huge, ["books"]),
      item("z", -huge, ["books", "returns"]),
    ],
  )
  expect totals.compare(["books"]).parts.map(part => part.amount) == [huge]
  expect totals.compare(["books", "returns"]) fails :comparison_overflow
  expect totals.compare(["books", "returns", "toys"]) fails :unknown_category("toys")
}

test "the least Int is the largest part" {
  items = [item("most", Int.max_value(), ["a"]), item("least", Int.min_value(), ["b"])]
  comparison = Rollup.new([category("a"), category("b")], items).compare(["a", "b"])
  expect comparison.parts.map(part => part.amount) == [Int.min_value(), Int.max_value()]
}

fn expect_model_agrees(sample: Sample, totals: Rollup, names: [Text]) {
  if model.comparison(sample, names) is some(expected) {
    expect totals.compare(names) == expected
  } else {
    expect totals.compare(names) fails :comparison_overflow
  }
}

test "a comparison is the model's" (sketch: Sketch, picks: List<u8>, has_ties: Bool) {
  var sample = sketch.sample()
  if has_ties {
    for edit each in sample.items { each.amount %= 2 }
  }

  expect_model_agrees(sample, sample.totals(), picked(sample.categories, picks))
}

test "a comparison is the model's for every hierarchy of five categories" {
  // The choice goes round 31 sets, so that it doesn't follow the links' bits.
  for links in 0..1024 {
    sample = small_world(links)
    expect_model_agrees(sample, sample.totals(), names_in(1 + links % 31))
  }
}

test "a comparison is the model's when many categories are chosen" {
  var sample = wide_store(each(63, 64, 65, 130))
  names = sample.categories.map(each => each.name).reversed()
  for name in names { sample.items.push(item(name, 5, [name])) }

  expect_model_agrees(sample, sample.totals(), names)
}

test "comparing huge amounts is refused exactly when something in the answer doesn't fit" {
  categories = [category("a"), category("b"), category("c"), category("other")]
  places: List<List<Text>> = [
    ["a"],
    ["b"],
    ["c"],
    ["a", "b"],
    ["a", "b", "c"],
    ["a", "other"],
    ["other"],
  ]
  items = places.map(place => item(place.join(" "), each(-1, 0, 1) * huge, place))
  totals = Rollup.new(categories, items) catch :overflow(_) { return }
  expect_model_agrees(Sample { categories, items }, totals, ["a", "b", "c"])
}
