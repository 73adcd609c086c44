// Why the display tree is right. Each placement that the rows so far call for is either placed or
// waiting, once, so when none is waiting the tree is complete.

part of rollup

spec fn Rollup.is_filed(self, node: Node, category: Size, with_items: Bool) -> Bool {
  shape = @hierarchy.shape
  match node {
    :category(number) => shape.is_child(number, category)
    :item(number) =>
      with_items and number < shape.items.size and shape.items[number].categories.has(category)
  }
}

// Whether a placement is on a level that's shown, and belongs at the top or under a category's
// first row.
spec fn Rollup.is_due(
  self,
  placed: [Placement],
  first_rows: Map<Node, Size>,
  placement: Placement,
  with_items: Bool,
  levels: LevelCount?,
) -> Bool {
  if not is_shown(placement.depth, levels) { return false }
  at = placement.parent
    else return placement.depth == 0 and @is_filed(placement.node, top, with_items)
  at < placed.size
    and first_rows.get(placed[at].node) == at
    and placement.depth == placed[at].depth + 1
    and placed[at].node is :category(category)
    and @is_filed(placement.node, category, with_items)
}

spec fn are_first_rows(first_rows: Map<Node, Size>, placed: [Placement]) -> Bool {
  (every node, at in first_rows { at < placed.size and placed[at].node == node })
    and every at, each in placed {
      first_rows.get(each.node) is some(first)
        and first <= at
        and each.depth <= at
        and (each.parent else -1) < at
    }
}

spec fn Rollup.is_row_of(self, row: Row, placement: Placement) -> Bool {
  shape = @hierarchy.shape
  row.depth == placement.depth and row.parent == placement.parent and match placement.node {
    :category(number) => number < @hierarchy.names.size
      and row.member == :category(@hierarchy.names[number])
      and row.amount == shape.total_of(shape.items, number)
    :item(number) => number < shape.items.size
      and row.member == :item(@hierarchy.item_names[number])
      and row.amount == shape.items[number].amount
  }
}

spec fn Rollup.are_rows_of(
  self,
  rows: [Row],
  placed: [Placement],
  first_rows: Map<Node, Size>,
) -> Bool {
  rows.size == placed.size and every at, row in rows {
    @is_row_of(row, placed[at])
      and first_rows.get(placed[at].node) == (row.shown_at else at)
      and row.shown_at != at
  }
}

// Whether every placement that's due has its row, once, and there are no others.
spec fn Rollup.is_laid_out(
  self,
  rows: [Row],
  placed: [Placement],
  first_rows: Map<Node, Size>,
  with_items: Bool,
  levels: LevelCount?,
) -> Bool {
  @are_rows_of(rows, placed, first_rows)
    and are_first_rows(first_rows, placed)
    and every each: Placement {
      placed.count_of(each) == Int(@is_due(placed, first_rows, each, with_items, levels))
    }
}

proof fn Rollup.layout_is_right(
  self,
  rows: [Row],
  placed: [Placement],
  first_rows: Map<Node, Size>,
  with_items: Bool,
  levels: LevelCount?,
) {
  require @is_laid_out(rows, placed, first_rows, with_items, levels)
  claim every at in 0..rows.size {
    @is_true_row(rows, at, with_items) and points_to_first(rows, at)
  }

  claim every row in rows { is_shown(row.depth, levels) }
  claim rows.all_distinct(row => (row.member, row.parent))

  prove every each in placed { @is_due(placed, first_rows, each, with_items, levels) }
  prove every each in placed { each.node != :category(top) }

  counted_once(placed)
  if is_shown(0, levels) {
    @place_is_filled(rows, placed, first_rows, with_items, levels, top, 0, none)
  }

  prove every at, row in rows {
    if row.shown_at is none
        and is_shown(row.depth + 1, levels)
        and @category_at(rows, at) is some(category) {
      @has_rows_under(rows, category, with_items)
    }
  } by {
    if row.shown_at is none
        and is_shown(row.depth + 1, levels)
        and placed[at].node is :category(number) {
      @place_is_filled(rows, placed, first_rows, with_items, levels, number, row.depth + 1, at)
    }
  }

  if levels is not none { return }

  prove every number, parents in @hierarchy.shape.parents {
    every parent in parents { @has_row(rows, :category(@hierarchy.names[number]), parent) }
  } by {
    @link_has_row(rows, placed, first_rows, with_items, :category(number), parent)
  }

  prove every number, item in @hierarchy.shape.items {
    every parent in item.categories {
      not with_items or @has_row(rows, :item(@hierarchy.item_names[number]), parent)
    }
  } by {
    @link_has_row(rows, placed, first_rows, with_items, :item(number), parent)
  }
}

// If all that's filed in a category is due at one place, it all has rows there.
proof fn Rollup.place_is_filled(
  self,
  rows: [Row],
  placed: [Placement],
  first_rows: Map<Node, Size>,
  with_items: Bool,
  levels: LevelCount?,
  category: Size,
  depth: Size,
  parent: Size?,
) {
  require @is_laid_out(rows, placed, first_rows, with_items, levels)
  require @category_at(rows, parent) == category
  require every node: Node {
    if @is_filed(node, category, with_items) {
      @is_due(placed, first_rows, Placement { node, depth, parent }, with_items, levels)
    }
  }

  claim @has_rows_under(rows, category, with_items)

  prove every number, parents in @hierarchy.shape.parents {
    if parents.has(category) {
      @has_row(rows, :category(@hierarchy.names[number]), category)
    }
  } by {
    prove placed.count_of(Placement { node: :category(number), depth, parent }) == 1
  }

  prove every number, item in @hierarchy.shape.items {
    if with_items and item.categories.has(category) {
      @has_row(rows, :item(@hierarchy.item_names[number]), category)
    }
  } by {
    prove placed.count_of(Placement { node: :item(number), depth, parent }) == 1
  }
}

// The category has a first row, since its own link to a parent has a row.
proof fn Rollup.link_has_row(
  self,
  rows: [Row],
  placed: [Placement],
  first_rows: Map<Node, Size>,
  with_items: Bool,
  node: Node,
  category: Size,
) {
  decreases category
  require @is_laid_out(rows, placed, first_rows, with_items, none)
  require @is_filed(node, category, with_items)
  claim any at, each in placed {
    each.node == node and @category_at(rows, rows[at].parent) == category
  }

  if category == top {
    prove placed.count_of(Placement { node, depth: 0, parent: none }) == 1
  } else {
    @link_has_row(
      rows,
      placed,
      first_rows,
      with_items,
      :category(category),
      @hierarchy.shape.parents[category][0],
    )
    first = first_rows[:category(category)]
    prove placed.count_of(Placement { node, depth: placed[first].depth + 1, parent: first }) == 1
  }
}
