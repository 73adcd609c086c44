// The whole display tree and its text. levels.tests and names.tests have the rest.
import rollup { Member, Rollup, Row }
import ./model
import ./samples { Sample, Sketch, chain, shop_with_garden, small_world, wide_store }

test "the mugs are expanded under gifts, and pointed to from the kitchen" {
  expect shop_with_garden().totals().tree(with_items: false) == [
    Row { member: :category("store"), amount: 654_321, depth: 0, parent: none, shown_at: none },
    Row { member: :category("gifts"), amount: 54_020, depth: 1, parent: 0, shown_at: none },
    Row { member: :category("mugs"), amount: 50_000, depth: 2, parent: 1, shown_at: none },
    Row { member: :category("kitchen"), amount: 54_300, depth: 1, parent: 0, shown_at: none },
    Row { member: :category("mugs"), amount: 50_000, depth: 2, parent: 3, shown_at: 2 },
    Row { member: :category("garden"), amount: 600_000, depth: 1, parent: 0, shown_at: none },
  ]
}

test "a tree can be empty, or very deep" {
  expect Rollup.new([], []).tree().is_empty()
  expect Rollup.new(chain(50_000), []).tree().last()?.depth == 49_999
}

fn expect_model_agrees(sample: Sample) {
  totals = sample.totals()
  rows = totals.tree()
  expected = model.whole_tree_of(sample, true)
  expect rows == expected
  expect totals.tree_text() == model.text_of(sample, expected)

  // Nothing is left out, and nothing is shown in full twice.
  in_full = rows.filter(row => row.shown_at is none).map(row => row.member)
  everything = sample.items.map(each => Member.item(each.name))
    + sample.categories.map(each => Member.category(each.name))
  expect in_full.size == everything.size and everything.all(member => in_full.has(member))

  outline = totals.tree(with_items: false)
  expect outline.map(row => (row.member, row.depth))
    == rows.filter(row => row.member is :category(_)).map(row => (row.member, row.depth))

  expected_outline = model.whole_tree_of(sample, false)
  expect outline == expected_outline
  expect totals.tree_text(with_items: false) == model.text_of(sample, expected_outline)
}

test "the tree and its text are the model's" (sketch: Sketch) {
  expect_model_agrees(sketch.sample())
}

test "the tree and its text are the model's for every hierarchy of five categories" {
  set_time_limit(120s)
  for links in 0..1024 { expect_model_agrees(small_world(links)) }
}

test "the tree and its text are the model's with very many parents" {
  expect_model_agrees(wide_store(40))
}

test "the text has each category's figures once, and says where to find a shared branch" {
  expect shop_with_garden().totals().tree_text() == """
      total  exclusive  overlap
    654,321    654,321   54,000  store
          1                        - gift card
     54,020         20        0    gifts
         20                          - candle
      4,000                          - apron
     50,000     50,000        0      mugs
     50,000                            - blue mug
     54,300        300        0    kitchen
        300                          - pan
      4,000                          - apron (see under gifts)
     50,000                          mugs (see under gifts)
    600,000    600,000        0    garden
    600,000                          - spade
    654,321    654,321        0  (everything)

    """
}

test "the tree's text can leave out the items" {
  expect shop_with_garden().totals().tree_text(with_items: false) == """
      total  exclusive  overlap
    654,321    654,321   54,000  store
     54,020         20        0    gifts
     50,000     50,000        0      mugs
     54,300        300        0    kitchen
     50,000                          mugs (see under gifts)
    600,000    600,000        0    garden
    654,321    654,321        0  (everything)

    """
}
