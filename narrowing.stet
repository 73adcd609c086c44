// Makes a new totaled hierarchy from just the items that meet some conditions.

part of rollup

// Returns the same categories with just the items that are under at least one of `any_of`, every
// one of `all_of` and none of `without`. An empty list sets no condition. It fails for the first
// name that isn't a category's, or if one of the new figures doesn't fit in an Int.
pub fn Rollup.narrow(self, any_of: [Text] = [], all_of: [Text] = [], without: [Text] = []) -> Rollup
    fails Refusal {
  shape = @hierarchy.shape
  is_under_any = under_any(shape, @chosen_numbers(any_of))
  is_under_all = under_all(shape, @chosen_numbers(all_of))
  is_left_out = under_any(shape, @chosen_numbers(without))
  is_kept = List.filled_by(
    shape.items.size,
    number => (any_of.is_empty() or is_under_any[number])
      and is_under_all[number]
      and not is_left_out[number],
  )

  hierarchy = @hierarchy.with_items(marked(is_kept))
  by_number = figures_of(hierarchy.shape) catch e { fail :overflow(hierarchy.name_of(e.category)) }
  Rollup { hierarchy, by_number }
}
