// Why the items that are kept by their numbers are those that meet the conditions by their names.

part of rollup

spec fn Rollup.keeps(self, item: Int, any_of: [Text], all_of: [Text], without: [Text]) -> Bool {
  (any_of.is_empty() or any name in any_of { @is_item_in(item, name) })
    and (every name in all_of { @is_item_in(item, name) })
    and every name in without { not @is_item_in(item, name) }
}

spec fn agrees_with(hierarchy: Hierarchy, categories: [Category], items: [Item]) -> Bool {
  hierarchy.stands_for(categories, items) and every number in 0..hierarchy.names.size {
    has_same_sums(hierarchy, categories, items, number)
  }
}

proof fn Rollup.kept_items_agree(
  self,
  narrowed: Hierarchy,
  categories: [Category],
  items: [Item],
  any_of: [Text],
  all_of: [Text],
  without: [Text],
) {
  spec numbers =
    numbers_where(@hierarchy.shape.items.size, item => @keeps(item, any_of, all_of, without))
  spec kept = items_that_meet(categories, items, any_of, all_of, without)

  require @is_built_from(categories, items), narrowed.has_just(@hierarchy, numbers)
  require @first_unknown(any_of) is none,
    @first_unknown(all_of) is none,
    @first_unknown(without) is none

  claim agrees_with(narrowed, categories, kept)

  prove every at, item in items {
    @keeps(at, any_of, all_of, without) == meets(categories, item, any_of, all_of, without)
  } by {
    @names_agree(categories, items, at, any_of)
    @names_agree(categories, items, at, all_of)
    @names_agree(categories, items, at, without)
  }

  lists.filter_by_position(
    items,
    item => meets(categories, item, any_of, all_of, without),
    item => @keeps(item, any_of, all_of, without),
  )
  stands_for_some(@hierarchy, narrowed, categories, items, kept, numbers)
  prove every number in 0..narrowed.names.size {
    has_same_sums(narrowed, categories, kept, number)
  } by {
    named.sums_agree(narrowed, categories, kept, number)
  }
}

proof fn Rollup.names_agree(
  self,
  categories: [Category],
  items: [Item],
  item: Size,
  names: [Text],
) {
  require @hierarchy.stands_for(categories, items), item < items.size, @first_unknown(names) is none
  claim every name in names {
    @is_item_in(item, name) == given.is_in(categories, items[item].categories, name)
  } by {
    named.filing_agrees(
      @hierarchy,
      categories,
      items,
      @hierarchy.shape.items[item].categories,
      items[item].categories,
      @hierarchy.numbers[name],
    )
  }
}

proof fn stands_for_some(
  original: Hierarchy,
  narrowed: Hierarchy,
  categories: [Category],
  items: [Item],
  kept: [Item],
  numbers: [Int],
) {
  require original.stands_for(categories, items), narrowed.has_just(original, numbers)
  require kept.size == numbers.size,
    every at, number in numbers { identical(kept[at], items[number]) }
  claim narrowed.stands_for(categories, kept)
}
