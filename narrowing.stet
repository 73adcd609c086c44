// Makes a new totaled hierarchy from just the items that meet some conditions.

part of rollup

// Returns the same categories with just the items that are under at least one of `any_of`, every
// one of `all_of` and none of `without`. An empty list sets no condition. It fails for the first
// name that isn't a category's, or if one of the new figures doesn't fit in an Int.
pub fn Rollup.narrow(self, any_of: [Text] = [], all_of: [Text] = [], without: [Text] = []) -> Rollup
    fails Refusal {
  spec unknown = @first_unknown(any_of) else @first_unknown(all_of) else @first_unknown(without)

  claim terminates
  claim never panics except [sums.add]
  claim if succeeds { unknown is none }
  claim if fails refusal {
    if unknown is some(name) { refusal == :unknown_category(name) } else { refusal is :overflow(_) }
  }

  // Whatever this was built from, the result is as if it were built from the items that are kept.
  claim every categories: List<Category> {
    every items: List<Item> {
      if @is_built_from(categories, items) and succeeds {
        kept = items_that_meet(categories, items, any_of, all_of, without)
        result.is_built_from(categories, kept) and result.has_figures_of(categories, kept)
      }
    }
  }

  claim every categories: List<Category> {
    every items: List<Item> {
      if @is_built_from(categories, items) and fails :overflow(place) {
        is_too_large(categories, items_that_meet(categories, items, any_of, all_of, without), place)
      }
    }
  }

  shape = @hierarchy.shape
  is_in_any = under_any(shape, @chosen_numbers(any_of))
  is_in_all = under_all(shape, @chosen_numbers(all_of))
  is_left_out = under_any(shape, @chosen_numbers(without))
  is_kept = List.filled_by(
    shape.items.size,
    number => (any_of.is_empty() or is_in_any[number])
      and is_in_all[number]
      and not is_left_out[number],
  )

  prove every item, mark in is_kept { mark == @keeps(item, any_of, all_of, without) }
  hierarchy = @hierarchy.with_items(marked(is_kept))
  prove hierarchy.has_just(
    @hierarchy,
    numbers_where(shape.items.size, item => @keeps(item, any_of, all_of, without)),
  )
  prove every categories: List<Category> {
    every items: List<Item> {
      if @is_built_from(categories, items) {
        agrees_with(
          hierarchy,
          categories,
          items_that_meet(categories, items, any_of, all_of, without),
        )
      }
    }
  } by {
    @kept_items_agree(hierarchy, categories, items, any_of, all_of, without)
  }

  by_number = figures_of(hierarchy.shape) catch e { fail :overflow(hierarchy.name_of(e.category)) }
  Rollup { hierarchy, by_number }
}

// This is what `Rollup.new` claims of the hierarchy that it keeps, which every other call's claims
// are about.
spec fn Rollup.is_built_from(self, categories: [Category], items: [Item]) -> Bool {
  categories.all_distinct(category => category.name) and @hierarchy.stands_for(categories, items)
}

spec fn Rollup.has_figures_of(self, categories: [Category], items: [Item]) -> Bool {
  are_figures_of(@whole(), categories, items, none) and every category in categories {
    @figures(category.name) is some(figures)
      and are_figures_of(figures, categories, items, category.name)
  }
}
