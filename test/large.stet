// Runs every call on a large catalog, and checks sums that are known from how it's built.
import rollup { Category, Item, Rollup }

const category_count = 100_000
const item_count = 1_000_000

// Each category has up to eight children, and every tenth has a second parent.
fn category(n: Int) -> Category {
  var parents = List<Text>()
  if n > 0 { parents.push("c{(n - 1) / 8}") }
  if n > 0 and n % 10 == 0 { parents.push("c{n / 30}") }
  Category { name: "c{n}", parents }
}

// Every fourth item is in a second category, far from its first.
fn item(n: Int) -> Item {
  var categories: List<Text> = ["c{n % category_count}"]
  if n % 4 == 0 { categories.push("c{(n * 7919 + 1) % category_count}") }
  Item { name: "i{n}", amount: n, categories }
}

data Wrong { what: Text }

fn check(holds: Bool, what: Str) {
  if not holds { fail Wrong { what } }
}

fn main() {
  categories = List.filled_by(category_count, n => category(n))
  items = List.filled_by(item_count, n => item(n))
  totals = Rollup.new(categories, items)

  root = totals.figures("c0") else fail Wrong { what: "the root's figures" }
  check(root.total == item_count * (item_count - 1) / 2, "the root's total")

  repeats = totals.explain("c0") else fail Wrong { what: "the root's explanation" }
  check(root.overlap > 0 and repeats.sum(each => Int(each.excess())) == root.overlap, "the overlap")

  rows = totals.tree()
  check(rows.count(row => row.shown_at is none) == category_count + item_count, "the tree")
  check(totals.tree_text().count("\n") == rows.size + 2, "the text")
}
