// Lays the hierarchy out as the rows of a display tree.

part of rollup

// One line of the display tree. `parent` and `shown_at` are the positions of other rows.
pub data Row {
  member: Member,
  // A category's total, or an item's amount.
  amount: Int,
  // At the top level, the depth is 0 and there's no parent.
  depth: Size,
  parent: Size?,
  // Where the member is shown in full, if this row only points there. Such a row has none under it.
  // When some levels are left out, it may point to a later row.
  shown_at: Size?,
}

// How many levels of the display tree to show. A row's level is one more than its depth.
pub type LevelCount = Int where it >= 0

// The layout counts in levels alone, from 1 at the top level. `Rollup.row` turns one into a depth.
type Level = Size where it >= 1

// Which of a shared category's rows has what's under it.
type Expansion =
  | at_first_row
  // The first of its rows on its highest level, which the map has for each category that's shown.
  | at_highest_row(Map<Size, Int>)

// What a layout shows, and where it expands a shared category.
type Plan { with_items: Bool, levels: LevelCount?, expansion: Expansion }

fn Plan.shows(self, level: Level) -> Bool { @levels is not some(last) or level <= last }

fn Plan.can_expand(self, category: Size, level: Level) -> Bool {
  match @expansion {
    :at_first_row => true
    :at_highest_row(highest) => highest.get(category) == level
  }
}

type Node = category(Size) | item(Size)

// Where a row goes.
type Placement { node: Node, level: Level, parent: Size? }

// The rows' placements from top to bottom, and the position where each category is expanded.
type Layout { placed: List<Placement>, expanded_at: Map<Size, Size> }

// Returns the display tree from top to bottom, with a row for each place where something is filed.
// A category is followed by its items and then its children, in the order that they were given. A
// shared branch or item is shown in full at its first row, and its other rows point there.
//
// With `levels`, it has each filing that some path reaches within them, and nothing below them is
// visited. If the whole tree has more levels, a shared branch is expanded at its highest row
// instead, or the first of those, since a lower row may have no room for what's under it.
pub fn Rollup.tree(self, with_items: Bool = true, levels: LevelCount? = none) -> List<Row> {
  claim never panics
  claim every at in 0..result.size {
    @is_true_row(result, at, with_items) and is_shown_once(result, at)
  }

  claim if levels is some(last) { result.all(row => row.depth + 1 <= last) }
  claim @has_every_filing(result, with_items, levels)
  claim result.all_distinct(row => (row.member, row.parent))
  claim every at, row in result { is_inside_branch(result[..at], row.depth, row.parent) }
  claim every at, row in result {
    if levels is none or row.member is :item(_) { points_to_first(result, at) }
  }

  // A branch is only left at a row that isn't its highest if this is the whole tree.
  claim @is_whole_tree(result, with_items) or every at, row in result {
    if row.member is :category(_) { points_to_highest(result, at) }
  }

  var plan = Plan { with_items, levels, expansion: :at_first_row }, layout = @lay_out(plan)
  if levels is some(last) and @is_cut_short(layout, plan) {
    plan.expansion = :at_highest_row(@highest_levels(last))
    layout = @lay_out(plan)
  }

  proof @each_is_expanded(layout, plan)
  rows = @rows_of(layout)
  proof @rows_are_true(rows, layout, plan)
  proof @rows_are_complete(rows, layout, plan)
  rows
}

// Walks down from the top, and expands each category at the first row where the plan lets it.
fn Rollup.lay_out(self, plan: Plan) -> Layout {
  claim never panics
  claim @is_laid_out(result, plan)

  var placed = List<Placement>(), expanded_at = Map<Size, Size>(), waiting = List<Placement>()
  @add_waiting(edit waiting, top, 1, none, plan)

  while waiting.pop() is some(next) {
    invariant are_expansions(expanded_at, placed, plan)
    invariant are_under_earlier(placed)
    invariant every each: Placement {
      placed.count_of(each) + waiting.count_of(each)
        == Int(@is_due(placed, expanded_at, each, plan))
    }

    invariant every at, each in placed { stays_in_branch(placed, at, each) }
    invariant every each in waiting { stays_in_branch(placed, placed.size, each) }
    invariant every j in 0..waiting.size {
      every i in 0..j { waiting[i].level <= waiting[j].level }
    }

    prove @is_due(placed, expanded_at, next, plan)
    position = placed.size
    placed.push(next)
    :category(category) = next.node else continue
    if expanded_at.has(category) or not plan.can_expand(category, next.level) { continue }

    expanded_at[category] = position
    @add_waiting(edit waiting, category, next.level + 1, position, plan)
  }

  Layout { placed, expanded_at }
}

// Whether a category is expanded on the last level, though it has something to show under it.
fn Rollup.is_cut_short(self, layout: Layout, plan: Plan) -> Bool {
  proved require are_under_earlier(layout.placed)
  proved require every category, at in layout.expanded_at {
    category < @hierarchy.names.size and at < layout.placed.size
  }

  claim never panics
  claim result == not @has_room(layout, plan)

  layout.expanded_at.any((category, at) => {
    has_items = plan.with_items and not @hierarchy.items[category].is_empty()
    not plan.shows(layout.placed[at].level + 1)
      and (has_items or not @hierarchy.children[category].is_empty())
  })
}

// Returns the highest level of each category that some path reaches by the `last`. The top's is 0.
fn Rollup.highest_levels(self, last: LevelCount) -> Map<Size, Int> {
  claim never panics
  claim @are_highest_levels(result, last)

  var highest = Map<Size, Int>(), on_level: List<Size> = [top]
  highest[top] = 0
  for level in 0..last {
    invariant @are_highest_levels(highest, level)
    invariant every each: Size { on_level.has(each) == (highest.get(each) == level) }

    spec before = highest
    prove every parent in on_level { parent < @hierarchy.children.size }
    below = on_level.flat_map(parent => @hierarchy.children[parent])
    prove @are_just_below(below, before, level)
    on_level.clear()
    for done, child in below {
      invariant has_added(highest, before, below[..done], level + 1)
      invariant every each: Size {
        on_level.has(each) == (below[..done].has(each) and not before.has(each))
      }

      if highest.has(child) { continue }
      highest[child] = level + 1
      on_level.push(child)
    }

    proof @level_is_added(highest, before, below, level)
  }

  highest
}

// A row can point to a later one, so the rows are only made once all their places are known.
fn Rollup.rows_of(self, layout: Layout) -> List<Row> {
  proved require @has_each_expanded(layout)
  claim never panics
  claim @are_rows_of(result, layout) and result.size == layout.placed.size

  var rows = List<Row>(), first_rows = Map<Size, Size>()
  for position, placement in layout.placed {
    invariant rows.size == position and @are_rows_of(rows, layout)
    invariant every number, at in first_rows {
      at < position and is_first(layout.placed, :item(number), at)
    }

    invariant every at in 0..position {
      if layout.placed[at].node is :item(number) { first_rows.has(number) }
    }

    in_full: Size = match placement.node {
      :category(number) => layout.expanded_at[number]
      :item(number) => first_rows.get_or_insert(number, position)
    }

    rows.push(@row(placement, if in_full == position { none } else { in_full }))
  }

  rows
}

// Adds what's directly under a category, last first, since rows are taken from the end.
fn Rollup.add_waiting(
  self,
  edit waiting: List<Placement>,
  category: Size,
  level: Level,
  parent: Size?,
  plan: Plan,
) {
  proved require category < @hierarchy.names.size
  claim never panics
  claim every each: Placement {
    waiting.count_of(each)
      == (old waiting).count_of(each) + Int(
        each.level == level
          and each.parent == parent
          and is_shown(level, plan.levels)
          and @is_filed(each.node, category, plan.with_items)
      )
  }

  claim waiting.size >= old waiting.size and every at, each in waiting {
    if at < old waiting.size {
      each == (old waiting)[at]
    } else {
      each.level == level and each.parent == parent
    }
  }

  if not plan.shows(level) { return }

  nodes = @nodes_under(category, plan.with_items)
  for at, node in reverse nodes {
    invariant every each: Placement {
      waiting.count_of(each)
        == (old waiting).count_of(each)
          + Int(each.level == level and each.parent == parent and nodes[at..].has(each.node))
    }

    waiting.push(Placement { node, level, parent })
  }
}

fn Rollup.nodes_under(self, category: Size, with_items: Bool) -> List<Node> {
  proved require category < @hierarchy.names.size
  claim result.all_distinct(node => node)
  claim every node: Node { result.has(node) == @is_filed(node, category, with_items) }

  children = @hierarchy.children[category].map(child => Node.category(child))
  if not with_items { return children }
  @hierarchy.items[category].map(item => Node.item(item)) + children
}

fn Rollup.row(self, placement: Placement, shown_at: Size?) -> Row {
  proved require match placement.node {
    :category(number) => number < @hierarchy.names.size
    :item(number) => number < @hierarchy.item_names.size
  }

  claim @is_row_of(result, placement) and result.shown_at == shown_at

  (member, amount) = match placement.node {
    :category(number) => (Member.category(@hierarchy.names[number]), @by_number[number].total)
    :item(number) =>
      (Member.item(@hierarchy.item_names[number]), @hierarchy.shape.items[number].amount)
  }

  Row { member, amount, depth: placement.level - 1, parent: placement.parent, shown_at }
}

// The claims are written in terms of these definitions, which are never compiled.

// Whether a row has a real member with its amount, one level below a place where that's filed.
spec fn Rollup.is_true_row(self, rows: [Row], at: Int, with_items: Bool) -> Bool {
  row = rows.get(at) else return false
  shape = @hierarchy.shape
  category = @category_at(rows, row.parent) else return false
  is_placed = if row.parent is some(parent) {
    parent < at and rows[parent].shown_at is none and row.depth == rows[parent].depth + 1
  } else {
    row.depth == 0
  }

  is_placed and match row.member {
    :category(name) => @hierarchy.numbers.get(name) is some(number)
      and shape.is_child(number, category)
      and row.amount == shape.total_of(shape.items, number)
    :item(name) => with_items and any number, item in shape.items {
      @hierarchy.item_names[number] == name
        and item.categories.has(category)
        and row.amount == item.amount
    }
  }
}

// Whether a row of this depth would be read as `parent`'s, since no row after that one is
// shallower.
spec fn is_inside_branch(above: [Row], depth: Size, parent: Size?) -> Bool {
  at = parent else return true
  every between in at + 1..above.size { above[between].depth >= depth }
}

// Whether a row is its member's first, or else points to that one.
spec fn points_to_first(rows: [Row], at: Int) -> Bool {
  row = rows.get(at) else return false
  first = row.shown_at else at
  (row.shown_at is none or first < at)
    and rows[first].member == row.member
    and every earlier in 0..first { rows[earlier].member != row.member }
}

// Whether just one of a member's rows shows it in full, and this is that row or points to it.
spec fn is_shown_once(rows: [Row], at: Int) -> Bool {
  row = rows.get(at) else return false
  in_full = row.shown_at else at
  rows.get(in_full)?.member == row.member and every position, other in rows {
    if other.member == row.member { (other.shown_at is none) == (position == in_full) }
  }
}

// Whether a row points nowhere, or to a higher one, or to an earlier one on its own level.
spec fn points_to_highest(rows: [Row], at: Int) -> Bool {
  row = rows.get(at) else return false
  position = row.shown_at else return true
  rows.get(position) is some(in_full)
    and (in_full.depth < row.depth or (in_full.depth == row.depth and position < at))
}

spec fn Rollup.is_whole_tree(self, rows: [Row], with_items: Bool) -> Bool {
  @has_every_filing(rows, with_items, none)
    and every at in 0..rows.size { points_to_first(rows, at) }
}

// Whether each filing that some path from the top reaches within the levels has a row.
spec fn Rollup.has_every_filing(self, rows: [Row], with_items: Bool, levels: LevelCount?) -> Bool {
  every category in 0..@hierarchy.names.size {
    if levels is not some(last) or @hierarchy.shape.is_reached_in(category, last - 1) {
      @has_rows_under(rows, category, with_items)
    }
  }
}

// Whether each of a category's children, and its items if they're wanted, has a row under it.
spec fn Rollup.has_rows_under(self, rows: [Row], category: Size, with_items: Bool) -> Bool {
  (every number, parents in @hierarchy.shape.parents {
    if parents.has(category) {
      @has_row(rows, :category(@hierarchy.names[number]), category)
    }
  })
    and every number, item in @hierarchy.shape.items {
      if with_items and item.categories.has(category) {
        @has_row(rows, :item(@hierarchy.item_names[number]), category)
      }
    }
}

spec fn Rollup.has_row(self, rows: [Row], member: Member, category: Size) -> Bool {
  any row in rows {
    row.member == member and @category_at(rows, row.parent) == category
  }
}

// The category that a row's `parent` stands for.
spec fn Rollup.category_at(self, rows: [Row], parent: Size?) -> Size? {
  at = parent else return top
  if at < rows.size and rows[at].member is :category(name) {
    @hierarchy.numbers.get(name)
  } else {
    none
  }
}
