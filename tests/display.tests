import rollup { Member, Rollup, Row }
import unicode
import ./model
import ./samples {
  Sample, Sketch, category, chain, item, shop_with_garden, small_world, wide_store,
}

test "the mugs are expanded under gifts, and pointed to from the kitchen" {
  expect shop_with_garden().totals().tree(with_items: false) == [
    Row { member: :category("store"), amount: 654_321, depth: 0, parent: none, shown_at: none },
    Row { member: :category("gifts"), amount: 54_020, depth: 1, parent: 0, shown_at: none },
    Row { member: :category("mugs"), amount: 50_000, depth: 2, parent: 1, shown_at: none },
    Row { member: :category("kitchen"), amount: 54_300, depth: 1, parent: 0, shown_at: none },
    Row { member: :category("mugs"), amount: 50_000, depth: 2, parent: 3, shown_at: 2 },
    Row { member: :category("garden"), amount: 600_000, depth: 1, parent: 0, shown_at: none },
  ]
}

test "a tree can be empty, or very deep" {
  expect Rollup.new([], []).tree().is_empty()
  expect Rollup.new(chain(50_000), []).tree().last()?.depth == 49_999
}

fn expect_model_agrees(sample: Sample) {
  totals = sample.totals()
  rows = totals.tree()
  expected = model.whole_tree_of(sample, true)
  expect rows == expected
  expect totals.tree_text() == model.text_of(sample, expected)

  // Nothing is left out, and nothing is shown in full twice.
  in_full = rows.filter(row => row.shown_at is none).map(row => row.member)
  everything = sample.items.map(each => Member.item(each.name))
    + sample.categories.map(each => Member.category(each.name))
  expect in_full.size == everything.size and everything.all(member => in_full.has(member))

  outline = totals.tree(with_items: false)
  expect outline.map(row => (row.member, row.depth))
    == rows.filter(row => row.member is :category(_)).map(row => (row.member, row.depth))

  expected_outline = model.whole_tree_of(sample, false)
  expect outline == expected_outline
  expect totals.tree_text(with_items: false) == model.text_of(sample, expected_outline)
}

test "the tree and its text are the model's" (sketch: Sketch) {
  expect_model_agrees(sketch.sample())
}

test "the tree and its text are the model's for every hierarchy of five categories" {
  set_time_limit(120s)
  for links in 0..1024 { expect_model_agrees(small_world(links)) }
}

test "the tree and its text are the model's with very many parents" {
  expect_model_agrees(wide_store(40))
}

test "the text has each category's figures once, and says where to find a shared branch" {
  expect shop_with_garden().totals().tree_text() == """
      total  exclusive  overlap
    654,321    654,321   54,000  store
          1                        - gift card
     54,020         20        0    gifts
         20                          - candle
      4,000                          - apron
     50,000     50,000        0      mugs
     50,000                            - blue mug
     54,300        300        0    kitchen
        300                          - pan
      4,000                          - apron (see under gifts)
     50,000                          mugs (see under gifts)
    600,000    600,000        0    garden
    600,000                          - spade
    654,321    654,321        0  (everything)

    """
}

test "the text can leave out the items" {
  expect shop_with_garden().totals().tree_text(with_items: false) == """
      total  exclusive  overlap
    654,321    654,321   54,000  store
     54,020         20        0    gifts
     50,000     50,000        0      mugs
     54,300        300        0    kitchen
     50,000                          mugs (see under gifts)
    600,000    600,000        0    garden
    654,321    654,321        0  (everything)

    """
}

test "a name can't add a line to the text" {
  expect Rollup.new([category("a\nb")], []).tree_text().lines().size == 3
}

test "a category's name can't move it under another, or make it an item" {
  categories = [category("gifts"), category("- sale", ["gifts"]), category("  kitchen")]
  expect Rollup.new(categories, [item("pan", 5, ["  kitchen"])]).tree_text() == """
    total  exclusive  overlap
        0          0        0  gifts
        0          0        0    '- sale'
        5          5        0  '  kitchen'
        5                        - pan
        5          5        0  (everything)

    """
}

// What a reader takes a line of the text to be, from the part after its figures.
data Reading { indent: Size, is_item: Bool, is_pointer: Bool, is_whole: Bool = false }

// A reader can't see a character that has no width.
fn seen_in(text: Str) -> Text {
  unicode.split_where(text, c => unicode.char_width(c) == 0).join("")
}

fn reading_of(label: Str) -> Reading? {
  seen = seen_in(label)
  (blank, rest) = unicode.split_prefix_where(seen, c => c.is_space())
  if rest.is_empty() { return none }
  Reading {
    indent: unicode.display_width(blank),
    is_item: rest.starts_with("-"),
    is_pointer: rest.contains(" (see under ") and unicode.trim(rest).ends_with(")"),
    is_whole: unicode.trim(rest) == "(everything)",
  }
}

const name_pieces: List<Text> = [
  "",
  "mug",
  "  ",
  "\u{a0}",
  "\u{200b}",
  "\u{200e}",
  "\n",
  "-",
  "'",
  " (see under a)",
  "(everything)",
]

fn expect_reads_right(name: Text) {
  categories = [category("a"), category("b"), category(name, ["a", "b"])]
  totals = Rollup.new(categories, [item(name, 1, [name, "b"])])
  text = totals.tree_text()
  lines = text.lines()
  expect lines.size == totals.tree().size + 2

  for at, row in totals.tree() {
    expect reading_of(lines[at + 1][lines[0].size + 2..]) == Reading {
      indent: 2 * row.depth,
      is_item: row.member is :item(_),
      is_pointer: row.shown_at is not none,
    }
  }
}

test "each line of the text reads as its row, whatever the names are" {
  expect_reads_right(each(name_pieces) + each(name_pieces) + each(name_pieces))
}

fn chars_where(passes: fn(Char) -> Bool) -> List<Char> {
  List.filled_by(0x110000, code => u32(code)).filter_map(code => Char.of(code)).filter(passes)
}

test "that holds with any character of no width, anywhere in a name" {
  set_time_limit(120s)
  for mark in chars_where(c => unicode.char_width(c) == 0) {
    for name in ["(everything)", "a (see under b)", "- a", " a"] {
      for at in 0..=name.size { expect_reads_right("{name[..at]}{mark}{name[at..]}") }
    }
  }
}

// What a reader takes a name to be. Only quotes show that there's anything blank around it.
fn name_in(label: Str) -> Text {
  seen = seen_in(label)
  trimmed = unicode.trim(seen)
  trimmed.strip_prefix("'")?.strip_suffix("'") else trimmed
}

test "a reader can tell where a name begins and ends, whatever spaces it has" {
  // A control character is shown as U+FFFD, so it isn't blank.
  space = each(chars_where(c => c.is_space() and not c.is_unsafe_to_print()))
  edges: List<Text> = ["", "{space}", "'", "\u{200b}", "{space}\u{200e}", "\u{200b}{space}"]
  for before in edges {
    for after in edges {
      name = "{before}mug{after}"
      text = Rollup.new([category(name)], [item(name, 1, [name])]).tree_text()
      [heading, category_line, item_line, _] = text.lines() else panic("there are two rows")
      expect name_in(category_line[heading.size..]) == seen_in(name)
      expect name_in(item_line[heading.size + "    - ".size..]) == seen_in(name)
    }
  }
}

test "a pointer names a category just as that category's own line does" {
  (name, shown) =
    each((" a ", "' a '"), ("", "''"), ("'a'", "''a''"), ("$5 men's-wear", "$5 men's-wear"))
  totals = Rollup.new([category(name), category("b")], [item("mug", 1, [name, "b"])])
  text = totals.tree_text()
  expect text.contains("0  {shown}\n") and text.contains("- mug (see under {shown})\n")
}
