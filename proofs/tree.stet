// Why the display tree is right. Each placement that the rows so far call for is either placed or
// waiting, once, so when none is waiting the layout is complete. No filing is lost, since either
// every category has room for what's under it, or each is expanded as high up as it can be.

part of rollup

spec fn Rollup.is_filed(self, node: Node, category: Size, with_items: Bool) -> Bool {
  shape = @hierarchy.shape
  match node {
    :category(number) => shape.is_child(number, category)
    :item(number) =>
      with_items and number < shape.items.size and shape.items[number].categories.has(category)
  }
}

spec fn is_shown(level: Int, levels: LevelCount?) -> Bool {
  last = levels else return true
  level <= last
}

// Whether a placement is on a level that's shown, and belongs at the top or under the row where a
// category is expanded.
spec fn Rollup.is_due(
  self,
  placed: [Placement],
  expanded_at: Map<Size, Size>,
  placement: Placement,
  plan: Plan,
) -> Bool {
  if not is_shown(placement.level, plan.levels) { return false }
  at = placement.parent
    else return placement.level == 1 and @is_filed(placement.node, top, plan.with_items)
  at < placed.size
    and placed[at].node is :category(category)
    and expanded_at.get(category) == at
    and placement.level == placed[at].level + 1
    and @is_filed(placement.node, category, plan.with_items)
}

spec fn is_expandable(category: Size, level: Int, plan: Plan) -> Bool {
  plan.expansion is not :at_highest_row(highest) or highest.get(category) == level
}

// Whether each category is expanded at its first placement where the plan allows that.
spec fn are_expansions(expanded_at: Map<Size, Size>, placed: [Placement], plan: Plan) -> Bool {
  (every category, at in expanded_at {
    at < placed.size
      and placed[at].node == :category(category)
      and is_expandable(category, placed[at].level, plan)
  })
    and every at, each in placed {
      if each.node is :category(category) and is_expandable(category, each.level, plan) {
        expanded_at.get(category) is some(first) and first <= at
      }
    }
}

spec fn are_under_earlier(placed: [Placement]) -> Bool {
  every at, each in placed { each.level <= at + 1 and (each.parent else -1) < at }
}

// Whether no placement between this one's parent and `position` is shallower than it is.
spec fn stays_in_branch(placed: [Placement], position: Int, placement: Placement) -> Bool {
  at = placement.parent else return true
  every between in at + 1..min(position, placed.size) { placed[between].level >= placement.level }
}

// Whether every placement that's due is there, once, and there are no others.
spec fn Rollup.is_laid_out(self, layout: Layout, plan: Plan) -> Bool {
  placed = layout.placed
  are_expansions(layout.expanded_at, placed, plan)
    and are_under_earlier(placed)
    and (every at, each in placed { stays_in_branch(placed, at, each) })
    and (every each in placed { @is_due(placed, layout.expanded_at, each, plan) })
    and every each: Placement {
      placed.count_of(each) == Int(@is_due(placed, layout.expanded_at, each, plan))
    }
}

// Whether the next level is shown below each expanded category that has anything under it.
spec fn Rollup.has_room(self, layout: Layout, plan: Plan) -> Bool {
  every category, at in layout.expanded_at {
    category < @hierarchy.names.size
      and at < layout.placed.size
      and (is_shown(layout.placed[at].level + 1, plan.levels)
        or (@hierarchy.children[category].is_empty()
          and (not plan.with_items or @hierarchy.items[category].is_empty())))
  }
}

// Whether each category is one level below one of its parents, and no further below any other.
spec fn Rollup.are_highest_levels(self, highest: Map<Size, Int>, last: Int) -> Bool {
  shape = @hierarchy.shape
  highest.get(top) == 0
    and (every category, level in highest { category < shape.parents.size and 0 <= level <= last })
    and (every category, level in highest {
      category == top or any parent in shape.parents[category] { highest.get(parent) == level - 1 }
    })
    and every category, level in highest {
      level == last or every child in @hierarchy.children[category] {
        highest.get(child) is some(below) and below <= level + 1
      }
    }
}

// Whether a plan expands at these levels, and they really are the highest.
spec fn Rollup.expands_highest(self, plan: Plan, highest: Map<Size, Int>) -> Bool {
  plan.expansion is :at_highest_row(planned)
    and identical(planned, highest)
    and plan.levels is some(last)
    and @are_highest_levels(highest, last)
}

// Whether the categories have room at their first rows, or are expanded at their highest.
spec fn Rollup.is_well_chosen(self, layout: Layout, plan: Plan) -> Bool {
  match plan.expansion {
    :at_first_row => @has_room(layout, plan)
    :at_highest_row(highest) => @expands_highest(plan, highest)
  }
}

spec fn Rollup.has_each_expanded(self, layout: Layout) -> Bool {
  every each in layout.placed {
    match each.node {
      :category(number) => top < number < @hierarchy.names.size and layout.expanded_at.has(number)
      :item(number) => number < @hierarchy.item_names.size
    }
  }
}

spec fn Rollup.is_row_of(self, row: Row, placement: Placement) -> Bool {
  shape = @hierarchy.shape
  row.depth + 1 == placement.level and row.parent == placement.parent and match placement.node {
    :category(number) => number < @hierarchy.names.size
      and row.member == :category(@hierarchy.names[number])
      and row.amount == shape.total_of(shape.items, number)
    :item(number) => number < shape.items.size
      and row.member == :item(@hierarchy.item_names[number])
      and row.amount == shape.items[number].amount
  }
}

spec fn is_first(placed: [Placement], node: Node, at: Size) -> Bool {
  at < placed.size
    and placed[at].node == node
    and every earlier in 0..at { placed[earlier].node != node }
}

// Whether these are the rows of a layout's first placements.
spec fn Rollup.are_rows_of(self, rows: [Row], layout: Layout) -> Bool {
  rows.size <= layout.placed.size and every at, row in rows {
    @is_row_of(row, layout.placed[at]) and row.shown_at != at and match layout.placed[at].node {
      :category(number) => layout.expanded_at.get(number) == (row.shown_at else at)
      :item(number) => is_first(layout.placed, :item(number), row.shown_at else at)
    }
  }
}

// Whether these are the children of the categories on a level.
spec fn Rollup.are_just_below(self, below: [Size], highest: Map<Size, Int>, level: Int) -> Bool {
  (every child in below {
    child < @hierarchy.names.size
      and any parent in @hierarchy.shape.parents[child] { highest.get(parent) == level }
  })
    and every parent, at in highest {
      at != level or every child in @hierarchy.children[parent] { below.has(child) }
    }
}

// Whether each of these that had no level now has this one, and nothing else has changed.
spec fn has_added(
  highest: Map<Size, Int>,
  before: Map<Size, Int>,
  added: [Size],
  level: Int,
) -> Bool {
  every each: Size {
    if added.has(each) and not before.has(each) {
      highest.get(each) == level
    } else {
      highest.get(each) == before.get(each)
    }
  }
}

proof fn Rollup.level_is_added(
  self,
  highest: Map<Size, Int>,
  before: Map<Size, Int>,
  below: [Size],
  level: Int,
) {
  require @are_highest_levels(before, level), @are_just_below(below, before, level)
  require has_added(highest, before, below, level + 1)
  claim @are_highest_levels(highest, level + 1)

  prove every each, at in highest {
    before.get(each) == at or (below.has(each) and at == level + 1)
  }
}

// No placement is above its category's highest level, since its parent's isn't.
proof fn Rollup.none_is_higher(
  self,
  layout: Layout,
  plan: Plan,
  highest: Map<Size, Int>,
  at: Size,
) {
  decreases at
  require @is_laid_out(layout, plan), @expands_highest(plan, highest)
  require at < layout.placed.size
  claim if layout.placed[at].node is :category(category) {
    highest.get(category) is some(level) and level <= layout.placed[at].level
  }

  if layout.placed[at].parent is some(parent) { @none_is_higher(layout, plan, highest, parent) }
}

// A category has a placement on its highest level, since one of its parents is expanded just above.
proof fn Rollup.is_expanded_highest(
  self,
  layout: Layout,
  plan: Plan,
  highest: Map<Size, Int>,
  category: Size,
) {
  decreases category
  require @is_laid_out(layout, plan), @expands_highest(plan, highest)
  require highest.has(category)
  claim category == top or layout.expanded_at.has(category)

  if category == top { return }

  prove every parent in @hierarchy.shape.parents[category] {
    if highest.get(parent) == highest[category] - 1 { layout.expanded_at.has(category) }
  } by {
    @is_expanded_highest(layout, plan, highest, parent)
    @is_placed(layout, plan, :category(category), parent)
  }
}

// The level of the rows under an expanded category, or under the top.
spec fn level_under(layout: Layout, category: Size) -> Int {
  if category == top { return 1 }
  (layout.placed.get(layout.expanded_at.get(category) else 0)?.level else 0) + 1
}

// Whether a category is the top or is expanded, and the level under it is shown.
spec fn is_open(layout: Layout, category: Size, levels: LevelCount?) -> Bool {
  (category == top or layout.expanded_at.has(category))
    and is_shown(level_under(layout, category), levels)
}

spec fn position_of(layout: Layout, category: Size) -> Size? {
  if category == top { none } else { layout.expanded_at.get(category) }
}

// What's filed in an expanded category is placed under it, if that level is shown.
proof fn Rollup.is_placed(self, layout: Layout, plan: Plan, node: Node, category: Size) {
  require @is_laid_out(layout, plan)
  require is_open(layout, category, plan.levels), @is_filed(node, category, plan.with_items)
  claim any each in layout.placed {
    each.node == node
      and each.level == level_under(layout, category)
      and each.parent == position_of(layout, category)
  }

  if category == top {
    prove layout.placed.count_of(Placement { node, level: 1, parent: none }) == 1
  } else {
    at = layout.expanded_at[category]
    prove layout.placed.count_of(Placement { node, level: layout.placed[at].level + 1, parent: at })
      == 1
  }
}

proof fn Rollup.each_is_expanded(self, layout: Layout, plan: Plan) {
  require @is_laid_out(layout, plan)
  require @is_well_chosen(layout, plan)
  claim @has_each_expanded(layout)

  if plan.expansion is :at_highest_row(highest) {
    prove every at, each in layout.placed {
      if each.node is :category(category) { layout.expanded_at.has(category) }
    } by {
      @none_is_higher(layout, plan, highest, at)
      if each.node is :category(number) { @is_expanded_highest(layout, plan, highest, number) }
    }
  }
}

proof fn Rollup.rows_are_true(self, rows: [Row], layout: Layout, plan: Plan) {
  spec placed = layout.placed

  require @is_laid_out(layout, plan), @has_each_expanded(layout)
  require @are_rows_of(rows, layout), rows.size == placed.size

  claim every at in 0..rows.size { @is_true_row(rows, at, plan.with_items) }
  claim every at in 0..rows.size { is_shown_once(rows, at) }
  claim every row in rows { is_shown(row.depth + 1, plan.levels) }
  claim rows.all_distinct(row => (row.member, row.parent))
  claim every at, row in rows { is_inside_branch(rows[..at], row.depth, row.parent) }
  claim every at, row in rows {
    if plan.expansion is :at_first_row or row.member is :item(_) { points_to_first(rows, at) }
  }

  prove every i, a in rows {
    every j, b in rows { (a.member == b.member) == (placed[i].node == placed[j].node) }
  }

  counted_once(placed)
}

proof fn Rollup.rows_are_complete(self, rows: [Row], layout: Layout, plan: Plan) {
  spec shape = @hierarchy.shape

  require @is_laid_out(layout, plan)
  require @is_well_chosen(layout, plan)
  require @are_rows_of(rows, layout), rows.size == layout.placed.size

  claim @has_every_filing(rows, plan.with_items, plan.levels)
  claim if plan.expansion is :at_first_row and is_shown(1, plan.levels) {
    @has_every_filing(rows, plan.with_items, none)
  } else {
    every at, row in rows {
      if row.member is :category(_) { points_to_highest(rows, at) }
    }
  }

  if not is_shown(1, plan.levels) { return }

  if plan.expansion is :at_first_row {
    prove every category in 0..shape.parents.size {
      @has_rows_under(rows, category, plan.with_items)
    } by {
      @room_reaches_all(layout, plan, category)

      // A category that isn't open is on the last level, and has nothing under it to show.
      if is_open(layout, category, plan.levels) { @place_is_filled(rows, layout, plan, category) }
    }
  } else if plan.expansion is :at_highest_row(highest) and plan.levels is some(last) {
    prove every category in 0..shape.parents.size {
      if shape.is_reached_in(category, last - 1) {
        @has_rows_under(rows, category, plan.with_items)
      }
    } by {
      @no_path_is_shorter(highest, last, category, last - 1)
      @is_expanded_highest(layout, plan, highest, category)
      @place_is_filled(rows, layout, plan, category)
    }

    prove every at, row in rows {
      if row.member is :category(_) { points_to_highest(rows, at) }
    } by {
      @none_is_higher(layout, plan, highest, at)
    }
  }
}

proof fn Rollup.no_path_is_shorter(
  self,
  highest: Map<Size, Int>,
  last: LevelCount,
  category: Size,
  links: Int,
) {
  decreases category
  require @are_highest_levels(highest, last), links <= last
  require @hierarchy.shape.is_reached_in(category, links)
  claim highest.get(category) is some(level) and level <= links

  if category == top { return }

  prove every parent in @hierarchy.shape.parents[category] {
    if @hierarchy.shape.is_reached_in(parent, links - 1) {
      highest.get(category) is some(level) and level <= links
    }
  } by {
    @no_path_is_shorter(highest, last, parent, links - 1)
  }
}

// If there's room under each expanded category, then every one is expanded.
proof fn Rollup.room_reaches_all(self, layout: Layout, plan: Plan, category: Size) {
  decreases category
  require @is_laid_out(layout, plan), plan.expansion is :at_first_row
  require @has_room(layout, plan), is_shown(1, plan.levels)
  require category < @hierarchy.names.size
  claim category == top or layout.expanded_at.has(category)

  if category == top { return }

  parent = @hierarchy.shape.parents[category][0]
  @room_reaches_all(layout, plan, parent)
  @is_placed(layout, plan, :category(category), parent)
}

// All that's filed in an expanded category has a row under it, if that level is shown.
proof fn Rollup.place_is_filled(self, rows: [Row], layout: Layout, plan: Plan, category: Size) {
  require @is_laid_out(layout, plan), is_open(layout, category, plan.levels)
  require @are_rows_of(rows, layout), rows.size == layout.placed.size
  claim @has_rows_under(rows, category, plan.with_items)

  prove @category_at(rows, position_of(layout, category)) == category
  prove every number, parents in @hierarchy.shape.parents {
    if parents.has(category) {
      @has_row(rows, :category(@hierarchy.names[number]), category)
    }
  } by {
    @is_placed(layout, plan, :category(number), category)
  }

  prove every number, item in @hierarchy.shape.items {
    if plan.with_items and item.categories.has(category) {
      @has_row(rows, :item(@hierarchy.item_names[number]), category)
    }
  } by {
    @is_placed(layout, plan, :item(number), category)
  }
}
