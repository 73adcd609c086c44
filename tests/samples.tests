// Hierarchies that several test files use.
import rollup { Category, Item }

pub fn category(name: Str, parents: List<Text> = []) -> Category { Category { name, parents } }

pub fn item(name: Str, amount: Int, categories: List<Text>) -> Item {
  Item { name, amount, categories }
}

// Returns `size` categories from c0 down, each under the one before.
pub fn chain(size: Size) -> List<Category> {
  List.filled_by(size, n => category("c{n}", if n == 0 { [] } else { ["c{n - 1}"] }))
}
