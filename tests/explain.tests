import rollup { Item, Member, Repeat, Rollup }
import sim
import ./model
import ./samples {
  Sample, Sketch, category, chain, item, shop_with_garden, shop_of, shop_with_sale, small_world,
  wide_store,
}

fn explanation(totals: Rollup, name: Str) -> List<Text> {
  repeats = totals.explain(name) else panic("the category exists")
  repeats.map(repeat => "{repeat}")
}

test "the store's overlap is the mugs and the apron, largest first" {
  totals = shop_with_garden().totals()
  expect explanation(totals, "store") == [
    "the category 'mugs' (50,000) is counted 2 times: through 'gifts', 'kitchen'",
    "the item 'apron' (4,000) is counted 2 times: through 'gifts', 'kitchen'",
  ]
  expect explanation(totals, "gifts").is_empty() and totals.explain_whole().is_empty()
  expect totals.explain("attic") is none
}

test "an item that's filed directly and under a child is a repeat" {
  totals = Rollup.new(chain(3), [item("coin", 7, ["c0", "c2"]), item("free", 0, ["c0", "c2"])])
  expect explanation(totals, "c0")
    == ["the item 'coin' (7) is counted 2 times: directly and through 'c1'"]
}

test "a repeat's text names every child that it's counted through" {
  aisles = List.filled_by(7, n => "'aisle {n}'").join(", ")
  expect explanation(wide_store(7).totals(), "store") == [
    "the category 'mugs' (1,000) is counted 7 times: through {aisles}",
    "the item 'apron' (1) is counted 7 times: through {aisles}",
  ]
}

test "a shared category is left out if it's empty, or its items cancel out" {
  categories = [category("a"), category("b"), category("both", ["a", "b"])]
  items = [item("sale", 5, ["both"]), item("refund", -5, ["both"])]
  expect Rollup.new(categories, []).explain_whole().is_empty()
  expect Rollup.new(categories, items).explain_whole().is_empty()
}

test "repeats that cancel out are still named, even if their excess is too large for an Int" {
  names: List<Text> = ["a", "b", "c"]
  items = [item("sale", Int.max_value(), names), item("refund", -Int.max_value(), names)]
  totals = Rollup.new(names.map(name => category(name)), items)
  excess = i128(Int.max_value()) * 2
  expect totals.whole().overlap == 0
  expect totals.explain_whole().map(repeat => repeat.excess()) == [excess, -excess]
}

test "when repeats tie, a category comes before the items, whatever their sign" {
  totals = shop_of([
    item("apron", 5, ["gifts", "kitchen"]),
    item("blue mug", 5, ["mugs"]),
    item("refund", -5, ["gifts", "kitchen"]),
  ]).totals()

  expect totals.figures("store")?.overlap == 5
  expect totals.explain("store")?.map(repeat => repeat.member)
    == [:category("mugs"), :item("apron"), :item("refund")]
}

test "when categories tie, the nearest comes first, and then the one under the earlier child" {
  var sample = shop_of(["flasks", "mugs", "tins", "cards"].map(name => item(name, 5, [name])))
  sample.categories.insert(0, category("flasks", ["travel", "tea"]))
  sample.categories.insert(0, category("tins", ["kitchen", "garden"]))
  sample.categories.extend([
    category("garden", ["store"]),
    category("travel", ["gifts"]),
    category("tea", ["kitchen"]),
    category("cards", ["gifts", "garden"]),
  ])

  expect sample.totals().explain("store")?.map(repeat => repeat.member)
    == [:category("mugs"), :category("cards"), :category("tins"), :category("flasks")]
}

test "when items tie, the one that's filed nearest comes first, and then the one given first" {
  totals = shop_of([
    item("red mug", 5, ["mugs", "gifts"]),
    item("apron", 5, ["gifts", "kitchen"]),
    item("card", 5, ["store", "kitchen"]),
  ]).totals()

  expect explanation(totals, "store") == [
    "the item 'card' (5) is counted 2 times: directly and through 'kitchen'",
    "the item 'red mug' (5) is counted 2 times: through 'gifts', 'kitchen'",
    "the item 'apron' (5) is counted 2 times: through 'gifts', 'kitchen'",
  ]
}

test "a repeat with a smaller amount comes first if it adds more to the overlap" {
  items = [item("card", 1200, ["store", "mugs"]), item("pan", 2000, ["gifts", "kitchen"])]
  totals = shop_of(items).totals()
  expect totals.figures("store")?.overlap == 4400
  expect explanation(totals, "store") == [
    "the item 'card' (1,200) is counted 3 times: directly and through 'gifts', 'kitchen'",
    "the item 'pan' (2,000) is counted 2 times: through 'gifts', 'kitchen'",
  ]
}

test "a shared branch inside another is only named in the explanation of that other" {
  var sample = shop_of([item("blue mug", 200, ["mugs"]), item("flask", 30, ["flasks"])])
  sample.categories.extend([
    category("tea", ["mugs"]),
    category("travel", ["mugs"]),
    category("flasks", ["tea", "travel"]),
  ])

  totals = sample.totals()
  expect explanation(totals, "store")
    == ["the category 'mugs' (230) is counted 2 times: through 'gifts', 'kitchen'"]
  expect explanation(totals, "mugs")
    == ["the category 'flasks' (30) is counted 2 times: through 'tea', 'travel'"]
}

// Checks one repeat against the model, for a category with these children.
fn expect_true(sample: Sample, repeat: Repeat, children: [Text]) {
  match repeat.member {
    :category(name) => {
      expect repeat.amount == model.exclusive(sample, name) and not repeat.is_own
      expect repeat.through
        == children.filter(child => model.is_within(sample, name, child)).sorted()
    }
    :item(name) => {
      repeated = sample.items.first_where(each => each.name == name) else panic("it's an item")
      expect repeat.amount == repeated.amount
      expect repeat.through
        == children.filter(child => model.items_under(sample, child).has(repeated)).sorted()
    }
  }

  expect repeat.times() >= 2
}

fn expect_explains(sample: Sample, name: Str?, repeats: [Repeat], children: [Text], overlap: i128) {
  for repeat in repeats { expect_true(sample, repeat, children) }
  expect Set.of(repeats.map(repeat => repeat.member))
    == model.repeated_members(sample, name, children)
  expect repeats.sum(repeat => repeat.excess()) == overlap
  expect Set<Member>.of(repeats.map(repeat => repeat.member)).size == repeats.size
  expect repeats.map(repeat => -repeat.excess().abs()).is_sorted()
}

fn expect_model_agrees(sample: Sample) {
  totals = sample.totals()
  for each in sample.categories {
    repeats = totals.explain(each.name) else panic("every category has an explanation")
    children = model.children_of(sample, each.name)
    inside = model.cut_down_to(sample, each.name)
    expect_explains(inside, each.name, repeats, children, model.overlap(sample, each.name))
    for repeat in repeats {
      :item(name) = repeat.member else continue
      expect repeat.is_own
        == sample.items.any(own => own.name == name and own.categories.has(each.name))
    }
  }

  expect_explains(
    sample,
    none,
    totals.explain_whole(),
    model.top_level(sample),
    totals.whole().overlap,
  )
}

test "the repeats are the model's, and they add up to the overlap" (sketch: Sketch) {
  expect_model_agrees(sketch.sample())
}

test "the repeats are the model's for every hierarchy of five categories" {
  set_time_limit(120s)
  for links in 0..1024 { expect_model_agrees(small_world(links)) }
}

test "the repeats are the model's with very many parents" { expect_model_agrees(wide_store(40)) }

fn expect_outside_is_ignored(sample: Sample) {
  totals = sample.totals()
  for each in sample.categories {
    expect totals.explain(each.name)
      == model.cut_down_to(sample, each.name).totals().explain(each.name)
  }
}

test "nothing outside a category changes its explanation" (sketch: Sketch) {
  var sample = sketch.sample()
  expect_outside_is_ignored(sample)

  // Not even the order of repeats that tie.
  for edit each in sample.items { each.amount = each.amount.sign() }
  expect_outside_is_ignored(sample)
}

test "empty shared categories take little memory to explain" {
  var categories = chain(500)
  for edit each in categories[1..] { each.parents.push("c0") }
  totals = Rollup.new(categories, [])
  expect sim.bytes_allocated(() => { _ = totals.explain("c0") }) < 1_000_000
}

// Returns the bytes that it takes to explain a wide store, which also has `width` categories and
// `width` items that are under all of its aisles but have no amount.
fn bytes_to_explain(width: Size, cancels_out: Bool) -> Int {
  var sample = wide_store(width)
  for n in 0..width {
    sample.categories.push(category("c{n}", ["mugs", "store"]))
    sample.items.push(item("free {n}", 0, ["mugs", "store"]))
    if cancels_out {
      sample.items.extend([item("sale {n}", 5, ["c{n}"]), item("refund {n}", -5, ["c{n}"])])
    }
  }

  totals = sample.totals()
  sim.bytes_allocated(() => { _ = totals.explain("store") })
}

test "the memory for what an explanation leaves out grows no faster than the input" {
  cancels_out = each(false, true)
  expect bytes_to_explain(400, cancels_out) < 5 * bytes_to_explain(100, cancels_out)
}

// The sale is at the top level beside the store, and the mugs are under gifts and kitchen.
fn store_with(items: List<Item>) -> Rollup { Rollup.new(shop_with_sale().categories, items) }

test "putting mugs on sale doesn't change the store's explanation" {
  blue = item("blue mug", 200, ["mugs"] + each(List<Text>(), ["sale"]))
  red = item("red mug", 5, ["mugs"] + each(List<Text>(), ["sale"]))
  expect explanation(store_with([blue, red]), "store")
    == ["the category 'mugs' (205) is counted 2 times: through 'gifts', 'kitchen'"]
}

test "a sale still changes the exclusive total of the mugs, and the whole's explanation" {
  totals = store_with([item("blue mug", 200, ["mugs", "sale"]), item("red mug", 5, ["mugs"])])
  expect totals.figures("mugs")?.exclusive == 5
  expect totals.explain_whole().map(repeat => "{repeat}")
    == ["the item 'blue mug' (200) is counted 2 times: through 'sale', 'store'"]
}

test "an item that the store reaches without its shared branch has its own repeat" {
  items = [item("blue mug", 200, ["mugs", "sale"]), item("red mug", 5, ["mugs", "gifts"])]
  expect explanation(store_with(items), "store") == [
    "the category 'mugs' (200) is counted 2 times: through 'gifts', 'kitchen'",
    "the item 'red mug' (5) is counted 2 times: through 'gifts', 'kitchen'",
  ]
}

test "a branch's items are listed singly if their sum doesn't fit in an Int" {
  totals = store_with([
    item("blue mug", 1 << 62, ["mugs", "sale"]),
    item("red mug", 1 << 62, ["mugs", "sale"]),
    item("refund", Int.min_value(), ["mugs", "gifts"]),
    item("coupon", -1, ["store", "sale"]),
  ])

  through: List<Text> = ["gifts", "kitchen"]
  expect totals.figures("store")?.overlap == 0
  expect totals.explain("store") == [
    Repeat { member: :item("refund"), amount: Int.min_value(), is_own: false, through },
    Repeat { member: :item("blue mug"), amount: 1 << 62, is_own: false, through },
    Repeat { member: :item("red mug"), amount: 1 << 62, is_own: false, through },
  ]
}

test "huge amounts are explained as the model says, whether a branch's sum fits or not" {
  categories = shop_with_sale().categories + [category("travel mugs", ["mugs"])]
  places: List<List<Text>> = [
    ["mugs"],
    ["mugs", "sale"],
    ["travel mugs", "sale"],
    ["mugs", "gifts"],
    ["travel mugs", "kitchen", "sale"],
    ["store", "sale"],
  ]

  items = places.map(place => item(place.join(" "), each(-1, 0, 1) * Int.max_value(), place))
  _ = Rollup.new(categories, items) catch :overflow(_) { return }
  expect_model_agrees(Sample { categories, items })
}

test "items that are listed singly keep their order, whichever of them are also filed outside" {
  most = Int.max_value()
  totals = store_with([
    item("blue mug", most, ["mugs", "sale"]),
    item("red mug", most, ["mugs"] + each(List<Text>(), ["sale"])),
    item("free mug", 0, ["mugs"]),
    item("refund", -most, ["mugs", "gifts", "sale"]),
    item("return", -most, ["mugs", "kitchen", "sale"]),
  ])

  expect totals.explain("store")?.map(repeat => copy repeat.member.name())
    == ["blue mug", "red mug", "refund", "return"]
}
