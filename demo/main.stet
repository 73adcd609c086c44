// Totals a small store's sales, where the mugs and the apron are under both gifts and kitchen.
import rollup { Category, Item, Rollup }

fn main() {
  categories = [
    Category { name: "store" },
    Category { name: "gifts", parents: ["store"] },
    Category { name: "kitchen", parents: ["store"] },
    Category { name: "mugs", parents: ["gifts", "kitchen"] },
  ]

  items = [
    Item { name: "candle", amount: 120, categories: ["gifts"] },
    Item { name: "pan", amount: 450, categories: ["kitchen"] },
    Item { name: "apron", amount: 80, categories: ["gifts", "kitchen"] },
    Item { name: "blue mug", amount: 200, categories: ["mugs"] },
  ]

  sales = Rollup.new(categories, items)
  Console.print(sales.tree_text())

  store = sales.figures("store") else panic("the store is a category")
  Console.print("The store's children add up to {store.children}, but its total is {store.total}:")
  repeats = sales.explain("store") else panic("the store is a category")
  for repeat in repeats { Console.print("  {repeat}") }
}
