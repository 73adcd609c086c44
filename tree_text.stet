// Writes the display tree as a table for people to read.

part of rollup

// Returns the display tree as a plain-text table, whose last line is for the whole hierarchy.
pub fn Rollup.tree_text(self, with_items: Bool = true, levels: LevelCount? = none) -> Text {
  rows = @tree(with_items, levels)
  var lines: List<List<Text>> = [["total", "exclusive", "overlap"]]
  for row in rows { lines.push(@cells(row, rows)) }
  lines.push(figure_cells(@whole()) + ["(everything)"])
  unicode.format_table(lines, [:right, :right, :right, :left])
}

fn Rollup.cells(self, row: Row, rows: [Row]) -> List<Text> {
  label = "  ".repeat(row.depth) + match row.member {
    :category(name) => raw_name_for_table(name)
    :item(name) => "- {raw_name_for_table(name)}"
  }

  if row.shown_at is some(position) {
    parent = rows[position].parent else panic("what's at the top level has no other place")
    place = raw_name_for_table(rows[parent].member.name())
    return [row.amount.with_commas(), "", "", "{label} (see under {place})"]
  }

  match row.member {
    :category(name) => figure_cells(@by_number[@hierarchy.numbers[name]]) + [label]
    :item(_) => [row.amount.with_commas(), "", "", label]
  }
}

fn figure_cells(figures: Figures) -> List<Text> {
  [figures.total, figures.exclusive, figures.overlap].map(amount => amount.with_commas())
}
