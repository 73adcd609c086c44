// Which names are the same, and what a name can and can't do to the text that shows it.
import rollup { Part, Problem, Refusal, Repeat, Rollup }
import unicode
import ./samples { category, item, shop_of, shop_with_sale, similar_names }

test "names that differ at all are different categories and different items" {
  names = similar_names()
  items = List.filled_by(names.size, n => item(names[n], 1 << n, [names[n]]))
  totals = Rollup.new(names.map(name => category(name)), items)
  for n, name in names {
    expect totals.figures(name)?.total == 1 << n
    expect totals.tree()[2 * n].member == :category(name)
    expect totals.tree()[2 * n + 1].member == :item(name)
  }
}

test "an item and a category that have the same name are kept apart" {
  totals = shop_of([item("mugs", 7, ["gifts", "kitchen"]), item("cup", 9, ["mugs"])]).totals()
  expect totals.explain("store")?.map(repeat => (repeat.member, repeat.amount))
    == [(:category("mugs"), 9), (:item("mugs"), 7)]
  expect totals.tree_text() == """
    total  exclusive  overlap
       16         16       16  store
       16          0        0    gifts
        7                          - mugs
        9          9        0      mugs
        9                            - cup
       16          0        0    kitchen
        7                          - mugs (see under gifts)
        9                          mugs (see under gifts)
       16         16        0  (everything)

    """
}

test "naming a parent twice is the same as naming it once" {
  categories = [category("gifts", ["store", "store"]), category("store")]
  totals = Rollup.new(categories, [item("candle", 120, ["gifts", "gifts"])])
  expect totals.explain("store") is some([])
  expect totals.tree_text() == """
    total  exclusive  overlap
      120        120        0  store
      120        120        0    gifts
      120                          - candle
      120        120        0  (everything)

    """
}

const clearing_mug = "mug\u{1b}[2J"

test "a repeat's text doesn't pass an escape on, though its name keeps it" {
  items = [item(clearing_mug, 200, ["gifts", "kitchen"])]
  some([repeat]) = Rollup.new(shop_with_sale().categories, items).explain("store")
    else panic("the mug is the one repeat")
  expect "{repeat}"
    == "the item 'mug\u{fffd}[2J' (200) is counted 2 times: through 'gifts', 'kitchen'"
  expect repeat.member.name() == clearing_mug
}

test "a part's text doesn't pass an escape on, though its categories keep it" {
  totals = Rollup.new([category(clearing_mug)], [item("pan", 5, [clearing_mug])])
  [part] = totals.compare([clearing_mug]).parts else panic("the pan is in one part")
  expect "{part}" == "under just 'mug\u{fffd}[2J': 5 in 1 item"
  expect part.categories == [clearing_mug]
}

test "a refusal's text is one line, though it has the exact name" {
  totals = shop_with_sale().totals()
  _ = totals.compare(["a\nb"]) catch refusal {
    expect refusal == :unknown_category("a\nb")
    expect "{refusal}" == "'a\u{fffd}b' isn't a category"
    return
  }

  panic("the name is unknown")
}

// Each text but the tree's that has names, with this one in every place that takes a name.
fn texts_with(name: Text) -> List<Text> {
  problems: List<Problem> = [
    :category_loop([name, name]),
    :duplicate_category(name),
    :duplicate_item(name),
    :unknown_parent(category: name, parent: name),
    :unknown_category(item: name, category: name),
    :overflow(name),
  ]

  refusals: List<Refusal> = [:unknown_category(name), :overflow(name)]
  repeats: List<Repeat> = [
    Repeat { member: :category(name), amount: 1, is_own: false, through: [name, name] },
    Repeat { member: :item(name), amount: 1, is_own: true, through: [name] },
  ]

  part = Part { categories: [name, name], items: [], amount: 0 }
  problems.map(each => "{each}")
    + refusals.map(each => "{each}")
    + repeats.map(each => "{each}")
    + ["{part}"]
}

fn expect_shown_as_in_tree(name: Text) {
  // The brackets show where the name is, whether or not the tree quotes it.
  tree = Rollup.new([category("<{name}>")], []).tree_text()
  start = tree.find('<') else panic("the name is in the tree")
  end = tree.find_last('>') else panic("the name is in the tree")
  shown = tree[start + 1..end]
  expect texts_with(name) == texts_with("NAME").map(text => text.replace("NAME", shown))
}

test "every text shows a name's characters as the tree's does" (name: Text) {
  expect_shown_as_in_tree(name)
}

test "every text shows each Unicode character as the tree's does" {
  set_time_limit(120s)
  for first in 0..0x110000 by 0x100 {
    var name = ""
    for code in first..first + 0x100 {
      if Char.of(u32(code)) is some(c) { name.push_char(c) }
    }

    expect_shown_as_in_tree(name)
  }
}

test "a mark with no width doesn't let a name pass for the layout" {
  mark = each("\u{200e}", "\u{200b}")
  whole = "(every{mark}thing)"
  items = [item("pan", 5, [whole]), item("mug (see{mark} under gifts)", 7, ["gifts"])]
  text = Rollup.new([category(whole), category("gifts")], items).tree_text()
  expect text.replace("\u{200b}", "") == """
    total  exclusive  overlap
        5          5        0  '(everything)'
        5                        - pan
        7          7        0  gifts
        7                        - 'mug (see under gifts)'
       12         12        0  (everything)

    """
}

test "a space at the end of a name can be seen" {
  whole = "(every\u{200e}thing)"
  items = [
    item("pan", 5, [whole]),
    item("mug (see\u{200e} under gifts)", 7, ["gifts"]),
    item("mug", 1, ["gifts"]),
    item("mug ", 2, ["gifts"]),
  ]

  expect Rollup.new([category(whole), category("gifts")], items).tree_text() == """
    total  exclusive  overlap
        5          5        0  '(everything)'
        5                        - pan
       10         10        0  gifts
        7                        - 'mug (see under gifts)'
        1                        - mug
        2                        - 'mug '
       15         15        0  (everything)

    """
}

test "a tab at the end of a name is quoted and replaced, but an apostrophe inside one is plain" {
  expect Rollup.new([category("mug\t"), category("men's")], []).tree_text() == """
    total  exclusive  overlap
        0          0        0  'mug\u{fffd}'
        0          0        0  men's
        0          0        0  (everything)

    """
}

test "a name can't add a line to the text" {
  expect Rollup.new([category("a\nb")], []).tree_text().lines().size == 3
}

test "a category's name can't move it under another, or make it an item" {
  categories = [category("gifts"), category("- sale", ["gifts"]), category("  kitchen")]
  expect Rollup.new(categories, [item("pan", 5, ["  kitchen"])]).tree_text() == """
    total  exclusive  overlap
        0          0        0  gifts
        0          0        0    '- sale'
        5          5        0  '  kitchen'
        5                        - pan
        5          5        0  (everything)

    """
}

// What a reader takes a line of the text to be, from the part after its figures.
data Reading { indent: Size, is_item: Bool, is_pointer: Bool, is_whole: Bool = false }

// A reader can't see a character that has no width.
fn seen_in(text: Str) -> Text {
  unicode.split_where(text, c => unicode.char_width(c) == 0).join("")
}

fn reading_of(label: Str) -> Reading? {
  seen = seen_in(label)
  (blank, rest) = unicode.split_prefix_where(seen, c => c.is_space())
  if rest.is_empty() { return none }
  Reading {
    indent: unicode.display_width(blank),
    is_item: rest.starts_with("-"),
    is_pointer: rest.contains(" (see under ") and unicode.trim(rest).ends_with(")"),
    is_whole: unicode.trim(rest) == "(everything)",
  }
}

const name_pieces: List<Text> = [
  "",
  "mug",
  "  ",
  "\u{a0}",
  "\u{200b}",
  "\u{200e}",
  "\n",
  "-",
  "'",
  " (see under a)",
  "(everything)",
]

fn expect_reads_right(name: Text) {
  categories = [category("a"), category("b"), category(name, ["a", "b"])]
  totals = Rollup.new(categories, [item(name, 1, [name, "b"])])
  text = totals.tree_text()
  lines = text.lines()
  expect lines.size == totals.tree().size + 2

  for at, row in totals.tree() {
    expect reading_of(lines[at + 1][lines[0].size + 2..]) == Reading {
      indent: 2 * row.depth,
      is_item: row.member is :item(_),
      is_pointer: row.shown_at is not none,
    }
  }
}

test "each line of the text reads as its row, whatever the names are" {
  expect_reads_right(each(name_pieces) + each(name_pieces) + each(name_pieces))
}

fn chars_where(passes: fn(Char) -> Bool) -> List<Char> {
  List.filled_by(0x110000, code => u32(code)).filter_map(code => Char.of(code)).filter(passes)
}

test "each line of the text reads as its row, with any character of no width anywhere in a name" {
  set_time_limit(120s)
  for mark in chars_where(c => unicode.char_width(c) == 0) {
    for name in ["(everything)", "a (see under b)", "- a", " a"] {
      for at in 0..=name.size { expect_reads_right("{name[..at]}{mark}{name[at..]}") }
    }
  }
}

// What a reader takes a name to be. Only quotes show that there's anything blank around it.
fn name_in(label: Str) -> Text {
  seen = seen_in(label)
  trimmed = unicode.trim(seen)
  trimmed.strip_prefix("'")?.strip_suffix("'") else trimmed
}

test "a reader can tell where a name begins and ends, whatever spaces it has" {
  // A control character is shown as U+FFFD, so it isn't blank.
  space = each(chars_where(c => c.is_space() and not c.is_unsafe_to_print()))
  edges: List<Text> = ["", "{space}", "'", "\u{200b}", "{space}\u{200e}", "\u{200b}{space}"]
  for before in edges {
    for after in edges {
      name = "{before}mug{after}"
      text = Rollup.new([category(name)], [item(name, 1, [name])]).tree_text()
      [heading, category_line, item_line, _] = text.lines() else panic("there are two rows")
      expect name_in(category_line[heading.size..]) == seen_in(name)
      expect name_in(item_line[heading.size + "    - ".size..]) == seen_in(name)
    }
  }
}

test "a pointer names a category just as that category's own line does" {
  (name, shown) =
    each((" a ", "' a '"), ("", "''"), ("'a'", "''a''"), ("$5 men's-wear", "$5 men's-wear"))
  totals = Rollup.new([category(name), category("b")], [item("mug", 1, [name, "b"])])
  text = totals.tree_text()
  expect text.contains("0  {shown}\n") and text.contains("- mug (see under {shown})\n")
}
