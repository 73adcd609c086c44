// Lists the items that make up a figure.

part of rollup

pub data ListedItem { name: Text, amount: Int }

// Returns the items under a category, at any depth, each once and in the order they were given.
// They add up to its total, or with `only_exclusive`, they're just those of its exclusive total. It
// returns none if there's no such category.
pub fn Rollup.list(self, category: Str, only_exclusive: Bool = false) -> List<ListedItem>? {
  claim never panics
  claim terminates
  claim (result is not none) == (@figures(category) is not none)
  claim if result is some(items) {
    @is_listing(
      items,
      numbers_where(
        @hierarchy.shape.items.size,
        item => counts_toward(@hierarchy.shape, item, @hierarchy.numbers[category], only_exclusive),
      ),
    )
  }

  claim if result is some(items) and @figures(category) is some(figures) {
    items.sum(item => item.amount) == if only_exclusive { figures.exclusive } else { figures.total }
  }

  shape = @hierarchy.shape
  number = try @hierarchy.numbers.get(category)
  prove every each in 0..shape.parents.size {
    must_pass(shape, each, [number]) == shape.is_only_within(each, number)
  }

  is_listed = if only_exclusive { only_under(shape, [number]) } else { under_any(shape, [number]) }
  prove every item, mark in is_listed { mark == counts_toward(shape, item, number, only_exclusive) }
  proof counted_items_add_up(shape, number, only_exclusive)
  @listed(marked(is_listed))
}

// Returns all the items, even those in no category, in the order they were given.
pub fn Rollup.list_whole(self) -> List<ListedItem> {
  claim never panics
  claim terminates
  claim @is_listing(result, range_list(0, @hierarchy.shape.items.size))
  claim result.sum(item => item.amount) == @whole().total

  proof all_is_within_top(@hierarchy.shape)
  @listed(marked(under_any(@hierarchy.shape, [top])))
}

fn Rollup.listed(self, numbers: [Size]) -> List<ListedItem> {
  claim @is_listing(result, numbers)
  claim result.sum(item => item.amount)
    == numbers.sum(number => amount_at(@hierarchy.shape, number))

  numbers.map(number => ListedItem {
    name: @hierarchy.item_names[number],
    amount: @hierarchy.shape.items[number].amount,
  })
}

// The claims are written in terms of these definitions, which are never compiled.

// Whether these are the names and amounts of the items with these numbers, in the same order.
spec fn Rollup.is_listing(self, items: [ListedItem], numbers: [Int]) -> Bool {
  items.size == numbers.size and every at, number in numbers {
    @hierarchy.item_names.get(number) == items[at].name
      and amount_at(@hierarchy.shape, number) == items[at].amount
  }
}
