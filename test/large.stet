// Runs every call on a large catalog, and checks sums that are known from how it's built.
import rollup { Category, Item, Repeat, Rollup, Row }

const category_count = 100_000
const item_count = 1_000_000
const chosen_count = 1000
const brand_count = 50

// Each category has up to eight children, and every tenth has a second parent.
fn category(n: Int) -> Category {
  var parents = List<Text>()
  if n > 0 { parents.push("c{(n - 1) / 8}") }
  if n > 0 and n % 10 == 0 { parents.push("c{n / 30}") }
  Category { name: "c{n}", parents }
}

// Every fourth item is in a second category, far from its first.
fn item(n: Int) -> Item {
  var categories: List<Text> = ["c{n % category_count}"]
  if n % 4 == 0 { categories.push("c{(n * 7919 + 1) % category_count}") }
  Item { name: "i{n}", amount: n, categories }
}

data Wrong { what: Text }

fn check(holds: Bool, what: Str) {
  if not holds { fail Wrong { what } }
}

fn check_listing(totals: Rollup) {
  figures = totals.figures("c1") else fail Wrong { what: "a branch's figures" }
  items = totals.list("c1") else fail Wrong { what: "a branch's listing" }
  check(items.sum(each => each.amount) == figures.total, "the listing")

  exclusive = totals.list("c1", only_exclusive: true) else fail Wrong { what: "a branch's listing" }
  check(exclusive.sum(each => each.amount) == figures.exclusive, "the exclusive listing")
  check(totals.list_whole().size == item_count, "the whole's listing")
}

// The chosen categories are the highest ones below the root, so most items are under several.
fn check_choosing(totals: Rollup) {
  chosen = List.filled_by(chosen_count, n => "c{n + 1}")
  comparison = totals.compare(chosen)
  check(comparison.parts.sum(part => part.amount) == comparison.total, "the parts' amounts")
  check(
    comparison.parts.sum(part => part.amount * part.categories.size) == comparison.sum,
    "the parts' categories",
  )

  check(totals.narrow(any_of: chosen).whole().total == comparison.total, "narrowing to any")
  check(totals.narrow(all_of: chosen).list_whole().is_empty(), "narrowing to all")
  rest = totals.whole().total - comparison.total
  check(totals.narrow(without: chosen).whole().total == rest, "narrowing to without")
}

fn check_levels(totals: Rollup, whole_tree: [Row]) {
  level_count = whole_tree.map(row => row.depth + 1).max() else 0
  check(totals.tree(levels: level_count) == whole_tree, "all of the levels")

  rows = totals.tree(levels: 3)
  check(rows.all(row => row.depth < 3) and rows[0] == whole_tree[0], "the top levels")
  check(totals.tree_text(levels: 3).count("\n") == rows.size + 2, "the top levels' text")

  // Each level only adds rows, since it reaches all that the one before did.
  var row_count = 0
  for levels in 1..=level_count {
    shown = totals.tree(levels: levels)
    check(shown.size >= row_count, "one more level")
    check(
      shown.all(row => row.shown_at is not some(at) or shown[at].member == row.member),
      "the pointers",
    )
    row_count = shown.size
  }
}

// A brand for each item, in a separate tree, leaves the root's explanation as it was.
fn check_brands(take categories: List<Category>, take items: List<Item>, repeats: [Repeat]) {
  categories.extend(List.filled_by(brand_count, n => Category { name: "b{n}" }))
  for n, edit each in items { each.categories.push("b{n % brand_count}") }

  check(Rollup.new(categories, items).explain("c0") == repeats, "the explanation with brands")
}

fn main() {
  categories = List.filled_by(category_count, n => category(n))
  items = List.filled_by(item_count, n => item(n))
  totals = Rollup.new(categories, items)

  root = totals.figures("c0") else fail Wrong { what: "the root's figures" }
  check(root.total == item_count * (item_count - 1) / 2, "the root's total")

  repeats = totals.explain("c0") else fail Wrong { what: "the root's explanation" }
  check(root.overlap > 0 and repeats.sum(each => Int(each.excess())) == root.overlap, "the overlap")

  rows = totals.tree()
  check(rows.count(row => row.shown_at is none) == category_count + item_count, "the tree")
  check(totals.tree_text().count("\n") == rows.size + 2, "the text")

  check_levels(totals, rows)
  check_listing(totals)
  check_choosing(totals)
  check_brands(categories, items, repeats)
}
