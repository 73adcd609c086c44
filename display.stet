// Lays the hierarchy out as a tree for people to read.

part of rollup

// One line of the display tree. `parent` and `shown_at` are the positions of earlier rows.
pub data Row {
  member: Member,
  // A category's total, or an item's amount.
  amount: Int,
  // At the top level, the depth is 0 and there's no parent.
  depth: Size,
  parent: Size?,
  // Where the member first appeared, if this row only points there. Such a row has none under it.
  shown_at: Size?,
}

type Node = category(Size) | item(Size)

// A row that's waiting for its turn.
type Placement { node: Node, depth: Size, parent: Size? }

// Returns the display tree from top to bottom, with a row for each place where something is filed.
// A category is followed by its items and then its children, in the order that they were given. A
// shared branch is expanded where it first appears, and its other rows point there.
pub fn Rollup.tree(self, with_items: Bool = true) -> List<Row> {
  var rows = List<Row>(), first_rows = Map<Node, Size>(), waiting = List<Placement>()
  for node in reverse @nodes_under(top, with_items) {
    waiting.push(Placement { node, depth: 0, parent: none })
  }

  while waiting.pop() is some(next) {
    position = rows.size
    shown_at: Size? = first_rows.get(next.node)
    rows.push(@row(next, shown_at))
    if shown_at is not none { continue }

    first_rows[next.node] = position
    :category(category) = next.node else continue
    for node in reverse @nodes_under(category, with_items) {
      waiting.push(Placement { node, depth: next.depth + 1, parent: position })
    }
  }

  rows
}

fn Rollup.nodes_under(self, category: Size, with_items: Bool) -> List<Node> {
  children = @hierarchy.children[category].map(child => Node.category(child))
  if not with_items { return children }
  @hierarchy.items[category].map(item => Node.item(item)) + children
}

fn Rollup.row(self, placement: Placement, shown_at: Size?) -> Row {
  (member, amount) = match placement.node {
    :category(number) => (Member.category(@hierarchy.names[number]), @by_number[number].total)
    :item(number) =>
      (Member.item(@hierarchy.item_names[number]), @hierarchy.shape.items[number].amount)
  }

  Row { member, amount, depth: placement.depth, parent: placement.parent, shown_at }
}

// Returns the display tree as a plain-text table, whose last line is for the whole hierarchy.
pub fn Rollup.tree_text(self, with_items: Bool = true) -> Text {
  rows = @tree(with_items)
  var lines: List<List<Text>> = [["total", "exclusive", "overlap"]]
  for row in rows { lines.push(@cells(row, rows)) }
  lines.push(figure_cells(@whole()) + ["(everything)"])
  unicode.format_table(lines, [:right, :right, :right, :left])
}

fn Rollup.cells(self, row: Row, rows: [Row]) -> List<Text> {
  label = "  ".repeat(row.depth) + match row.member {
    :category(name) => name
    :item(name) => "- {name}"
  }

  if row.shown_at is some(position) {
    parent = rows[position].parent else panic("what's at the top level has no other place")
    return [row.amount.with_commas(), "", "", "{label} (see under {rows[parent].member.name()})"]
  }

  match row.member {
    :category(name) => figure_cells(@by_number[@hierarchy.numbers[name]]) + [label]
    :item(_) => [row.amount.with_commas(), "", "", label]
  }
}

fn figure_cells(figures: Figures) -> List<Text> {
  [figures.total, figures.exclusive, figures.overlap].map(amount => amount.with_commas())
}
