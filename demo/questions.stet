// Lists, compares and narrows a small shop's sales.
import rollup { Category, Item, Rollup }

fn main() {
  categories = [
    Category { name: "store" },
    Category { name: "sale" },
    Category { name: "gifts", parents: ["store"] },
    Category { name: "kitchen", parents: ["store"] },
    Category { name: "mugs", parents: ["gifts", "kitchen"] },
  ]

  items = [
    Item { name: "candle", amount: 120, categories: ["gifts"] },
    Item { name: "pan", amount: 450, categories: ["kitchen", "sale"] },
    Item { name: "apron", amount: 80, categories: ["gifts", "kitchen"] },
    Item { name: "blue mug", amount: 200, categories: ["mugs", "sale"] },
  ]

  sales = Rollup.new(categories, items)

  Console.print("The gifts are:")
  gifts = sales.list("gifts") else panic("gifts is a category")
  for item in gifts { Console.print("  {item.name}: {item.amount}") }

  together = sales.compare(["gifts", "sale"])
  Console.print("Gifts and sale brought in {together.total} together, and not {together.sum}:")
  for part in together.parts { Console.print("  {part}") }

  full_price = sales.narrow(all_of: ["kitchen"], without: ["sale"])
  Console.print("What's in the kitchen but not on sale brought in {full_price.whole().total}:")
  for item in full_price.list_whole() { Console.print("  {item.name}: {item.amount}") }
}
