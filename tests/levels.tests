// The display tree and its text, when just some levels are asked for.
import rollup { Item, Member, Rollup, Row }
import sim
import ./model
import ./samples { Sample, Sketch, category, chain, item, shop, small_world }

fn amounts_in(rows: [Row]) -> List<(Text, Int)> {
  rows.map(row => (copy row.member.name(), row.amount))
}

test "one level has just the top-level items and categories" {
  expect shop().totals().tree(levels: 1) == [
    Row { member: :item("voucher"), amount: 50, depth: 0, parent: none, shown_at: none },
    Row { member: :category("store"), amount: 850, depth: 0, parent: none, shown_at: none },
  ]
}

test "with no levels, the text has just its heading and the whole" {
  expect shop().totals().tree(levels: 0).is_empty()
  expect shop().totals().tree_text(levels: 0) == """
    total  exclusive  overlap
      900        900        0  (everything)

    """
}

test "a row's figures count what isn't shown" {
  expect shop().totals().tree_text(levels: 2) == """
    total  exclusive  overlap
       50                      - voucher
      850        850      280  store
      400        120        0    gifts
      730        450        0    kitchen
      900        900        0  (everything)

    """
}

test "a few levels can leave out the items too" {
  expect amounts_in(shop().totals().tree(with_items: false, levels: 2))
    == [("store", 850), ("gifts", 400), ("kitchen", 730)]
  expect shop().totals().tree_text(with_items: false, levels: 2) == """
    total  exclusive  overlap
      850        850      280  store
      400        120        0    gifts
      730        450        0    kitchen
      900        900        0  (everything)

    """
}

test "an item is one level below its category" {
  totals = shop().totals()
  text = totals.tree_text(levels: 3)
  expect text.lines() == totals.tree_text().lines().filter(line => not line.contains("blue mug"))
  expect text.lines().has("  200        200        0      mugs")
}

test "enough levels give the whole tree" {
  totals = shop().totals()
  levels = each(4, 1_000_000, Int.max_value())
  expect totals.tree(levels: levels) == totals.tree()
  expect totals.tree_text(levels: levels) == totals.tree_text()
  expect totals.tree(with_items: false, levels: 3) == totals.tree(with_items: false)
  expect totals.tree_text(with_items: false, levels: 3) == totals.tree_text(with_items: false)
}

test "a narrowed hierarchy can show a few levels" {
  narrowed = shop().totals().narrow(without: ["gifts"])
  expect amounts_in(narrowed.tree(levels: 2))
    == [("voucher", 50), ("store", 450), ("gifts", 0), ("kitchen", 450)]
  expect narrowed.tree_text(levels: 2).lines().last() == "  500        500        0  (everything)"
}

test "the top of a very deep hierarchy is a small text" {
  expect Rollup.new(chain(30_000), [item("pin", 7, ["c29999"])]).tree_text(levels: 3) == """
    total  exclusive  overlap
        7          7        0  c0
        7          7        0    c1
        7          7        0      c2
        7          7        0  (everything)

    """
}

test "a line that isn't shown doesn't widen a column" {
  items = [item("sale", 1_000_000_005, ["books"]), item("refund", -1_000_000_000, ["books"])]
  expect Rollup.new([category("books")], items).tree_text(levels: 1) == """
    total  exclusive  overlap
        5          5        0  books
        5          5        0  (everything)

    """
}

// The whole tree expands the mugs on level 4, and points there from level 2. It has five levels, or
// four without the items.
fn mugs_on_sale(more_items: List<Item> = []) -> Rollup {
  categories = [
    category("store"),
    category("sale"),
    category("gifts", ["store"]),
    category("cups", ["gifts"]),
    category("mugs", ["cups", "sale"]),
  ]

  Rollup.new(categories, [item("blue mug", 200, ["mugs"])] + more_items)
}

fn saucer() -> Item { item("saucer", 30, ["cups", "sale"]) }

test "what first appears below the last level is shown in full at its next place" {
  expect mugs_on_sale([saucer()]).tree_text(levels: 3) == """
    total  exclusive  overlap
      230          0        0  store
      230          0        0    gifts
      230          0        0      cups
      230          0        0  sale
       30                        - saucer
      200        200        0    mugs
      200                          - blue mug
      230        230      230  (everything)

    """
}

test "a shared branch moves to its highest row, but a shared item stays at its first" {
  expect mugs_on_sale([saucer()]).tree_text(levels: 4) == """
    total  exclusive  overlap
      230          0        0  store
      230          0        0    gifts
      230          0        0      cups
       30                            - saucer
      200                            mugs (see under sale)
      230          0        0  sale
       30                        - saucer (see under cups)
      200        200        0    mugs
      200                          - blue mug
      230        230      230  (everything)

    """
}

test "one more level doesn't take a row away" {
  totals = mugs_on_sale()
  text = totals.tree_text(levels: 4)
  expect text == """
    total  exclusive  overlap
      200          0        0  store
      200          0        0    gifts
      200          0        0      cups
      200                            mugs (see under sale)
      200          0        0  sale
      200        200        0    mugs
      200                          - blue mug
      200        200      200  (everything)

    """
  expect totals.tree_text(levels: 3).lines()
    == text.lines().filter(line => not line.contains("(see"))
}

test "if the whole tree fits, a shared branch stays at its first row" {
  totals = mugs_on_sale()
  expect totals.tree(levels: 5) == totals.tree()
  expect totals.tree(with_items: false, levels: 4) == totals.tree(with_items: false)
  expect totals.tree_text(levels: 5).contains("mugs (see under cups)")
  expect totals.tree_text(with_items: false, levels: 4).contains("mugs (see under cups)")
}

test "a shared branch with two highest rows is expanded at the first of them" {
  categories = [
    category("store"),
    category("sale"),
    category("outlet"),
    category("gifts", ["store"]),
    category("mugs", ["gifts", "outlet", "sale"]),
  ]

  expect Rollup.new(categories, [item("blue mug", 200, ["mugs"])]).tree_text(levels: 3) == """
    total  exclusive  overlap
      200          0        0  store
      200          0        0    gifts
      200                          mugs (see under sale)
      200          0        0  sale
      200        200        0    mugs
      200                          - blue mug
      200          0        0  outlet
      200                        mugs (see under sale)
      200        200      400  (everything)

    """
}

test "a row can point to a later one" {
  categories = [
    category("store"),
    category("sale"),
    category("gifts", ["store"]),
    category("mugs", ["gifts", "sale"]),
    category("travel mugs", ["mugs"]),
  ]

  expect Rollup.new(categories, []).tree(levels: 3) == [
    Row { member: :category("store"), amount: 0, depth: 0, parent: none, shown_at: none },
    Row { member: :category("gifts"), amount: 0, depth: 1, parent: 0, shown_at: none },
    Row { member: :category("mugs"), amount: 0, depth: 2, parent: 1, shown_at: 4 },
    Row { member: :category("sale"), amount: 0, depth: 0, parent: none, shown_at: none },
    Row { member: :category("mugs"), amount: 0, depth: 1, parent: 3, shown_at: none },
    Row { member: :category("travel mugs"), amount: 0, depth: 2, parent: 4, shown_at: none },
  ]
}

// Returns the bytes that it takes to show three levels. The fourth has `hidden` items and as many
// categories, and the fifth has as many again.
fn bytes_to_show(hidden: Size) -> Int {
  var categories = chain(3), items = List.filled_by(hidden, n => item("i{n}", 1, ["c2"]))
  for n in 0..hidden {
    categories.extend([category("a{n}", ["c2"]), category("b{n}", ["a{n}", "a0"])])
  }

  totals = Rollup.new(categories, items)
  sim.bytes_allocated(() => { _ = totals.tree_text(levels: 3) })
}

test "levels that aren't shown take no memory" {
  expect bytes_to_show(2000) <= 2 * bytes_to_show(1)
}

// Tries every number of levels, up to one more than the whole tree has.
fn expect_levels_agree(sample: Sample, with_items: Bool) {
  totals = sample.totals()
  whole_tree = totals.tree(with_items)
  level_count = whole_tree.map(row => row.depth + 1).max() else 0

  for levels in 0..=level_count + 1 {
    rows = totals.tree(with_items, levels)
    expected = model.levels_of(sample, with_items, levels)
    expect rows == expected
    expect totals.tree_text(with_items, levels) == model.text_of(sample, expected)

    // Whatever the model says, the whole tree's rows on these levels are all there, and no lower.
    places = places_in(rows)
    for place in places_in(whole_tree).filter(each => each.depth < levels) {
      expect places.any(
        each => Place { ..each, depth: place.depth } == place and each.depth <= place.depth
      )
    }

    expect rows.all(row => row.depth < levels)
    if levels >= level_count { expect rows == whole_tree }
  }
}

// A row without its positions, which depend on how many rows are shown above it.
data Place { member: Member, amount: Int, depth: Size, under: Member? }

fn places_in(rows: [Row]) -> List<Place> {
  rows.map(row => Place {
    member: row.member,
    amount: row.amount,
    depth: row.depth,
    under: row.parent.map(at => rows[at].member),
  })
}

test "any number of levels gives the model's rows and text" (sketch: Sketch, with_items: Bool) {
  expect_levels_agree(sketch.sample(), with_items)
}

test "any number of levels gives the model's rows and text for every hierarchy of five categories" {
  set_time_limit(120s)
  for links in 0..1024 {
    // The 32 items would make this slow, so each hierarchy gets every fourth one.
    var sample = small_world(links)
    sample.items = List.filled_by(8, n => sample.items[4 * n + links % 4])
    for with_items in [true, false] { expect_levels_agree(sample, with_items) }
  }
}

fn expect_nothing_is_lost(sample: Sample, with_items: Bool) {
  totals = sample.totals()
  for levels in 0..=sample.categories.size + 1 {
    rows = totals.tree(with_items, levels)
    filings = places_in(rows).map(place => (place.member, place.under))
    expected = model.filings_within(sample, with_items, levels)
    expect Set.of(filings) == expected and filings.size == expected.size

    // Each member is shown in full once. Its other rows point there, and have nothing under them.
    for at, row in rows {
      in_full = rows.find_where(each => each.member == row.member and each.shown_at is none)
      expect in_full == (row.shown_at else at)
      if row.parent is some(parent) { expect rows[parent].shown_at is none }
    }
  }
}

test "any number of levels has each filing within them, once" (sketch: Sketch, with_items: Bool) {
  expect_nothing_is_lost(sketch.sample(), with_items)
}
