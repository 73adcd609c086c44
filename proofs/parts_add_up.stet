// Why a comparison's parts have each item once, and so add up to its totals.

part of rollup

proof fn Rollup.parts_add_up(self, parts: [Part], chosen: [Size], categories: [Text]) {
  spec shape = @hierarchy.shape

  require @are_chosen(chosen), @are_parts(parts, chosen)
  require every name in categories {
    @hierarchy.numbers.get(name) is some(number) and chosen.has(number)
  }

  require every number in chosen { categories.has(@hierarchy.names[number]) }

  claim every item, name in @hierarchy.item_names {
    parts.count(part => part.has_item(name))
      == Int(any category in categories { @is_item_in(item, category) })
  } by {
    @listed_in_one_part(parts, chosen, item)
  }

  claim parts.sum(part => part.amount) == total_under(shape, chosen) by {
    @some_parts_add_up(parts, chosen, none)
  }

  claim every name in categories {
    amount_naming(parts, name) == shape.total_of(shape.items, @hierarchy.numbers[name])
  } by {
    @parts_of_category(parts, chosen, @hierarchy.numbers[name])
  }
}

proof fn Rollup.names_are_over(self, chosen: [Size], item: Int) {
  spec shape = @hierarchy.shape

  require @are_chosen(chosen)

  claim @names_over(chosen, item).is_empty() == not is_under_any(shape, item, chosen)
  claim every category in chosen {
    @names_over(chosen, item).has(@hierarchy.names[category])
      == is_item_under(shape, item, category)
  }

  prove every at, category in chosen {
    positions_over(shape, chosen, item).has(at) == is_item_under(shape, item, category)
  }
}

proof fn Rollup.in_one_part(self, parts: [Part], chosen: [Size], item: Size) {
  require @are_chosen(chosen), @are_parts(parts, chosen), item < @hierarchy.item_names.size
  claim parts.count(part => part.categories == @names_over(chosen, item))
    == Int(is_under_any(@hierarchy.shape, item, chosen))

  @names_are_over(chosen, item)
}

proof fn Rollup.listed_in_one_part(self, parts: [Part], chosen: [Size], item: Size) {
  require @are_chosen(chosen), @are_parts(parts, chosen), item < @hierarchy.item_names.size
  claim parts.count(part => part.has_item(@hierarchy.item_names[item]))
    == Int(is_under_any(@hierarchy.shape, item, chosen))

  @in_one_part(parts, chosen, item)
  prove every part in parts {
    part.has_item(@hierarchy.item_names[item]) == (part.categories == @names_over(chosen, item))
  } by {
    @listed_if_under_just(part, chosen, item)
  }
}

proof fn Rollup.listed_if_under_just(self, part: Part, chosen: [Size], item: Size) {
  require @is_true_part(part, chosen), item < @hierarchy.item_names.size
  claim part.has_item(@hierarchy.item_names[item]) == (part.categories == @names_over(chosen, item))
}

// With no category, any combination will do.
spec fn is_wanted(names: [Text], category: Text?) -> Bool {
  name = category else return true
  names.has(name)
}

spec fn Rollup.share(self, chosen: [Size], category: Text?, item: Int) -> Int {
  if is_wanted(@names_over(chosen, item), category) { amount_at(@hierarchy.shape, item) } else { 0 }
}

// In a table with a row for each part and a column for each item, a column has at most one amount.
proof fn Rollup.some_parts_add_up(self, parts: [Part], chosen: [Size], category: Text?) {
  spec shape = @hierarchy.shape
  spec items = range_list(0, shape.items.size)

  require @are_chosen(chosen), @are_parts(parts, chosen)

  claim parts.sum(part => if is_wanted(part.categories, category) { part.amount } else { 0 })
    == items.sum(item => if is_under_any(shape, item, chosen) {
      @share(chosen, category, item)
    } else {
      0
    })

  prove every part in parts {
    items.sum(item => @cell(chosen, category, part, item))
      == if is_wanted(part.categories, category) { part.amount } else { 0 }
  } by {
    @row_adds_up(part, chosen, category)
  }

  prove every item in items {
    parts.sum(part => @cell(chosen, category, part, item))
      == if is_under_any(shape, item, chosen) { @share(chosen, category, item) } else { 0 }
  } by {
    @in_one_part(parts, chosen, item)
    @column_adds_up(parts, chosen, category, item)
  }

  sum_by_rows_or_columns(
    parts,
    items,
    (part, item) => @cell(chosen, category, part, item),
    part => if is_wanted(part.categories, category) { part.amount } else { 0 },
    item => if is_under_any(shape, item, chosen) { @share(chosen, category, item) } else { 0 },
  )
}

spec fn Rollup.cell(self, chosen: [Size], category: Text?, part: Part, item: Int) -> Int {
  if part.categories == @names_over(chosen, item) { @share(chosen, category, item) } else { 0 }
}

proof fn Rollup.row_adds_up(self, part: Part, chosen: [Size], category: Text?) {
  require @is_true_part(part, chosen)
  claim range_list(0, @hierarchy.shape.items.size).sum(item => @cell(chosen, category, part, item))
    == if is_wanted(part.categories, category) { part.amount } else { 0 }
}

proof fn Rollup.column_adds_up(self, parts: [Part], chosen: [Size], category: Text?, item: Int) {
  claim parts.sum(part => @cell(chosen, category, part, item))
    == parts.count(part => part.categories == @names_over(chosen, item))
      * @share(chosen, category, item)
}

proof fn Rollup.parts_of_category(self, parts: [Part], chosen: [Size], category: Size) {
  spec shape = @hierarchy.shape

  require @are_chosen(chosen), @are_parts(parts, chosen), chosen.has(category)

  claim amount_naming(parts, @hierarchy.names[category]) == shape.total_of(shape.items, category)

  name = @hierarchy.names[category]
  @some_parts_add_up(parts, chosen, name)
  prove every item, filed in shape.items {
    (if is_under_any(shape, item, chosen) { @share(chosen, name, item) } else { 0 })
      == if shape.is_under(filed.categories, category) { filed.amount } else { 0 }
  } by {
    @names_are_over(chosen, item)
  }
}
