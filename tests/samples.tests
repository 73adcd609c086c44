// Hierarchies that several test files use.
import random
import rollup { Category, Item, ListedItem, Rollup }

pub data Sample { categories: List<Category>, items: List<Item> }

pub fn Sample.totals(self) -> Rollup { Rollup.new(@categories, @items) }

pub fn category(name: Str, parents: List<Text> = []) -> Category { Category { name, parents } }

pub fn item(name: Str, amount: Int, categories: List<Text>) -> Item {
  Item { name, amount, categories }
}

// Returns `size` categories from c0 down, each under the one before.
pub fn chain(size: Size) -> List<Category> {
  List.filled_by(size, n => category("c{n}", if n == 0 { [] } else { ["c{n - 1}"] }))
}

// Returns a store with `width` aisles. The mugs and the apron are each in all of them.
pub fn wide_store(width: Size) -> Sample {
  aisles = List.filled_by(width, n => "aisle {n}")
  var categories = aisles.map(name => category(name, ["store"]))
  categories.extend([category("store"), category("mugs", aisles)])
  Sample { categories, items: [item("apron", 1, aisles), item("blue mug", 1000, ["mugs"])] }
}

// Names that would be the same if they were trimmed, lowered, normalized or cut short.
pub fn similar_names() -> List<Text> {
  long = "mug".repeat(100)
  ["mug", "mug ", " mug", "Mug", "mug\n", "", " ", "\u{e9}", "e\u{301}", "{long}1", "{long}2"]
}

// Returns these items in a store that has gifts and kitchen under it, and mugs under both of those.
pub fn shop_of(items: List<Item>) -> Sample {
  categories = [
    category("store"),
    category("gifts", ["store"]),
    category("kitchen", ["store"]),
    category("mugs", ["gifts", "kitchen"]),
  ]

  Sample { categories, items }
}

// The mugs are a shared branch, the apron is a shared item, and the voucher is in no category. Its
// tree has four levels, or three without the items.
pub fn shop() -> Sample {
  shop_of([
    item("candle", 120, ["gifts"]),
    item("pan", 450, ["kitchen"]),
    item("apron", 80, ["gifts", "kitchen"]),
    item("blue mug", 200, ["mugs"]),
    item("voucher", 50, []),
  ])
}

// Adds a sale at the top level beside the store, and files the pan and the blue mug there too.
pub fn shop_with_sale() -> Sample {
  var sample = shop()
  sample.categories.insert(1, category("sale"))
  for edit each in sample.items {
    if each.name == "pan" or each.name == "blue mug" { each.categories.push("sale") }
  }

  sample
}

// The garden is a plain tree. Each item has a digit of its own, so a sum shows which items it has.
pub fn shop_with_garden() -> Sample {
  var sample = shop_of([
    item("gift card", 1, ["store"]),
    item("candle", 20, ["gifts"]),
    item("pan", 300, ["kitchen"]),
    item("apron", 4000, ["gifts", "kitchen"]),
    item("blue mug", 50_000, ["mugs"]),
    item("spade", 600_000, ["garden"]),
  ])

  sample.categories.push(category("garden", ["store"]))
  sample
}

pub fn names_of(items: [ListedItem]) -> List<Text> { items.map(each => each.name) }

// What a test generates. Each pick chooses a parent from the categories that came earlier.
pub data Sketch { parent_picks: List<List<u8>>, item_picks: List<(i32, List<u8>)>, seed: u8 }

// Returns a hierarchy with no loop, in shuffled order. The seed also limits how many parents
// anything has, since plain branches would otherwise be rare.
pub fn Sketch.sample(self) -> Sample {
  most_parents = [1, 2, 3, 4, 20][Int(@seed) % 5]
  var categories = List<Category>(), items = List<Item>()
  for n, picks in @parent_picks.first_items(20) {
    categories.push(category("c{n}", picked(categories, picks.first_items(most_parents))))
  }

  for n, (amount, picks) in @item_picks.first_items(20) {
    items.push(item("i{n}", amount, picked(categories, picks.first_items(most_parents))))
  }

  var rng = random.new(@seed)
  rng.shuffle(edit categories)
  Sample { categories, items }
}

pub fn picked(categories: [Category], picks: [u8]) -> List<Text> {
  if categories.is_empty() { return [] }
  picks.map(pick => categories[Int(pick) % categories.size].name)
}

// Returns one of the 1,024 ways to link five categories without a loop. There's an item for every
// set of them, whose amount is a different power of two, so a sum shows just which items it has.
pub fn small_world(links: Size) -> Sample {
  var categories = List<Category>(), links_left = links
  for n in 0..5 {
    categories.push(category("c{n}", names_in(links_left % (1 << n))))
    links_left >>= n
  }

  Sample { categories, items: List.filled_by(32, set => item("i{set}", 1 << set, names_in(set))) }
}

pub fn names_in(set: Int) -> List<Text> {
  var names = List<Text>()
  for n in 0..5 {
    if ((set >> n) & 1) == 1 { names.push("c{n}") }
  }

  names
}
