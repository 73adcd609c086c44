// Lists the items that make up a figure.

part of rollup

pub data ListedItem { name: Text, amount: Int }

// Returns the items under a category, at any depth, each once and in the order they were given.
// They add up to its total, or with `only_exclusive`, they're just those of its exclusive total. It
// returns none if there's no such category.
pub fn Rollup.list(self, category: Str, only_exclusive: Bool = false) -> List<ListedItem>? {
  shape = @hierarchy.shape
  number = try @hierarchy.numbers.get(category)
  is_listed = if only_exclusive { only_under(shape, [number]) } else { under_any(shape, [number]) }
  @listed(marked(is_listed))
}

// Returns all the items, even those in no category, in the order they were given.
pub fn Rollup.list_whole(self) -> List<ListedItem> {
  @listed(marked(under_any(@hierarchy.shape, [top])))
}

fn Rollup.listed(self, numbers: [Size]) -> List<ListedItem> {
  numbers.map(number => ListedItem {
    name: @hierarchy.item_names[number],
    amount: @hierarchy.shape.items[number].amount,
  })
}
