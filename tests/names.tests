// What a name can and can't do to the text that shows it.
import rollup { Rollup }
import ./samples { category, item, shop_with_sale }

const clearing_mug = "mug\u{1b}[2J"

test "a repeat's text doesn't pass an escape on, though its name keeps it" {
  items = [item(clearing_mug, 200, ["gifts", "kitchen"])]
  some([repeat]) = Rollup.new(shop_with_sale().categories, items).explain("store")
    else panic("the mug is the one repeat")
  expect "{repeat}"
    == "the item 'mug\u{fffd}[2J' (200) is counted 2 times: through 'gifts', 'kitchen'"
  expect repeat.member.name() == clearing_mug
}

test "nor does a part's text" {
  totals = Rollup.new([category(clearing_mug)], [item("pan", 5, [clearing_mug])])
  [part] = totals.compare([clearing_mug]).parts else panic("the pan is in one part")
  expect "{part}" == "under just 'mug\u{fffd}[2J': 5 in 1 item"
  expect part.categories == [clearing_mug]
}

test "a refusal's text is one line, though it has the exact name" {
  totals = shop_with_sale().totals()
  _ = totals.compare(["a\nb"]) catch refusal {
    expect refusal == :unknown_category("a\nb")
    expect "{refusal}" == "'a\u{fffd}b' isn't a category"
    return
  }

  panic("the name is unknown")
}
