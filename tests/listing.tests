import rollup { ListedItem, Rollup }
import ./model
import ./samples { Sample, Sketch, chain, item, names_of, shop_with_sale, small_world }

test "a listing has each item under the category once, in the order they were given" {
  expect shop_with_sale().totals().list("store") == [
    ListedItem { name: "candle", amount: 120 },
    ListedItem { name: "pan", amount: 450 },
    ListedItem { name: "apron", amount: 80 },
    ListedItem { name: "blue mug", amount: 200 },
  ]
}

test "an exclusive listing leaves out what can be reached another way" {
  totals = shop_with_sale().totals()
  expect totals.list("store", only_exclusive: true)
    == [ListedItem { name: "candle", amount: 120 }, ListedItem { name: "apron", amount: 80 }]
  expect totals.list("kitchen", only_exclusive: true) is some([])
}

test "the whole's listing has the items that are in no category too" {
  expect names_of(shop_with_sale().totals().list_whole())
    == ["candle", "pan", "apron", "blue mug", "voucher"]
  expect Rollup.new([], []).list_whole().is_empty()
}

test "an unknown category has no listing" {
  expect shop_with_sale().totals().list(each("toys", "Sale", ""), each(false, true)) is none
}

test "an item is listed even if its amount is 0, however deep it is" {
  totals = Rollup.new(chain(50_000), [item("leaflet", 0, ["c49999"])])
  expect totals.list("c0", each(false, true)) == [ListedItem { name: "leaflet", amount: 0 }]
}

fn expect_model_agrees(sample: Sample) {
  totals = sample.totals()
  expect totals.list_whole() == model.listed(sample.items)
  for name in sample.categories.map(each => each.name) {
    items = totals.list(name) else panic("every category has a listing")
    expect items == model.listed(model.items_under(sample, name))
    expect totals.figures(name)?.total == items.sum(each => each.amount)

    exclusive = totals.list(name, only_exclusive: true) else panic("every category has a listing")
    expect exclusive == model.listed(model.items_only_under(sample, [name]))
    expect totals.figures(name)?.exclusive == exclusive.sum(each => each.amount)
  }
}

test "the listings are the model's" (sketch: Sketch) { expect_model_agrees(sketch.sample()) }

test "the listings are the model's for every hierarchy of five categories" {
  for links in 0..1024 { expect_model_agrees(small_world(links)) }
}
