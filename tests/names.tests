// What a name can and can't do to the text that shows it.
import rollup { Part, Problem, Refusal, Repeat, Rollup }
import ./samples { category, item, shop_of, shop_with_sale }

const clearing_mug = "mug\u{1b}[2J"

test "a repeat's text doesn't pass an escape on, though its name keeps it" {
  items = [item(clearing_mug, 200, ["gifts", "kitchen"])]
  some([repeat]) = Rollup.new(shop_with_sale().categories, items).explain("store")
    else panic("the mug is the one repeat")
  expect "{repeat}"
    == "the item 'mug\u{fffd}[2J' (200) is counted 2 times: through 'gifts', 'kitchen'"
  expect repeat.member.name() == clearing_mug
}

test "nor does a part's text" {
  totals = Rollup.new([category(clearing_mug)], [item("pan", 5, [clearing_mug])])
  [part] = totals.compare([clearing_mug]).parts else panic("the pan is in one part")
  expect "{part}" == "under just 'mug\u{fffd}[2J': 5 in 1 item"
  expect part.categories == [clearing_mug]
}

test "a refusal's text is one line, though it has the exact name" {
  totals = shop_with_sale().totals()
  _ = totals.compare(["a\nb"]) catch refusal {
    expect refusal == :unknown_category("a\nb")
    expect "{refusal}" == "'a\u{fffd}b' isn't a category"
    return
  }

  panic("the name is unknown")
}

// Each text but the tree's that has names, with this one in every place that takes a name.
fn texts_with(name: Text) -> List<Text> {
  problems: List<Problem> = [
    :category_loop([name, name]),
    :duplicate_category(name),
    :duplicate_item(name),
    :unknown_parent(category: name, parent: name),
    :unknown_category(item: name, category: name),
    :overflow(name),
  ]

  refusals: List<Refusal> = [:unknown_category(name), :overflow(name)]
  repeats: List<Repeat> = [
    Repeat { member: :category(name), amount: 1, is_own: false, through: [name, name] },
    Repeat { member: :item(name), amount: 1, is_own: true, through: [name] },
  ]

  part = Part { categories: [name, name], items: [], amount: 0 }
  problems.map(each => "{each}")
    + refusals.map(each => "{each}")
    + repeats.map(each => "{each}")
    + ["{part}"]
}

fn expect_shown_as_in_tree(name: Text) {
  // The brackets show where the name is, whether or not the tree quotes it.
  tree = Rollup.new([category("<{name}>")], []).tree_text()
  start = tree.find('<') else panic("the name is in the tree")
  end = tree.find_last('>') else panic("the name is in the tree")
  shown = tree[start + 1..end]
  expect texts_with(name) == texts_with("NAME").map(text => text.replace("NAME", shown))
}

test "every text shows a name's characters as the tree's does" (name: Text) {
  expect_shown_as_in_tree(name)
}

test "that holds for every character" {
  set_time_limit(120s)
  for first in 0..0x110000 by 0x100 {
    var name = ""
    for code in first..first + 0x100 {
      if Char.of(u32(code)) is some(c) { name.push_char(c) }
    }

    expect_shown_as_in_tree(name)
  }
}

test "a mark with no width doesn't let a name pass for the layout" {
  mark = each("\u{200e}", "\u{200b}")
  whole = "(every{mark}thing)"
  items = [item("pan", 5, [whole]), item("mug (see{mark} under gifts)", 7, ["gifts"])]
  text = Rollup.new([category(whole), category("gifts")], items).tree_text()
  expect text.replace("\u{200b}", "") == """
    total  exclusive  overlap
        5          5        0  '(everything)'
        5                        - pan
        7          7        0  gifts
        7                        - 'mug (see under gifts)'
       12         12        0  (everything)

    """
}

test "a space at the end of a name can be seen" {
  whole = "(every\u{200e}thing)"
  items = [
    item("pan", 5, [whole]),
    item("mug (see\u{200e} under gifts)", 7, ["gifts"]),
    item("mug", 1, ["gifts"]),
    item("mug ", 2, ["gifts"]),
  ]

  expect Rollup.new([category(whole), category("gifts")], items).tree_text() == """
    total  exclusive  overlap
        5          5        0  '(everything)'
        5                        - pan
       10         10        0  gifts
        7                        - 'mug (see under gifts)'
        1                        - mug
        2                        - 'mug '
       15         15        0  (everything)

    """
}

test "a tab at the end of a name is quoted and replaced, but an apostrophe inside one is plain" {
  expect Rollup.new([category("mug\t"), category("men's")], []).tree_text() == """
    total  exclusive  overlap
        0          0        0  'mug\u{fffd}'
        0          0        0  men's
        0          0        0  (everything)

    """
}

test "an item and a category that have the same name are kept apart" {
  totals = shop_of([item("mugs", 7, ["gifts", "kitchen"]), item("cup", 9, ["mugs"])]).totals()
  expect totals.explain("store")?.map(repeat => (repeat.member, repeat.amount))
    == [(:category("mugs"), 9), (:item("mugs"), 7)]
  expect totals.tree_text() == """
    total  exclusive  overlap
       16         16       16  store
       16          0        0    gifts
        7                          - mugs
        9          9        0      mugs
        9                            - cup
       16          0        0    kitchen
        7                          - mugs (see under gifts)
        9                          mugs (see under gifts)
       16         16        0  (everything)

    """
}

test "naming a parent twice is the same as naming it once" {
  categories = [category("gifts", ["store", "store"]), category("store")]
  totals = Rollup.new(categories, [item("candle", 120, ["gifts", "gifts"])])
  expect totals.explain("store") is some([])
  expect totals.tree_text() == """
    total  exclusive  overlap
      120        120        0  store
      120        120        0    gifts
      120                          - candle
      120        120        0  (everything)

    """
}
