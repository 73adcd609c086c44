# rollup
This Stet package totals a hierarchy whose categories and items may sit under several parents. A product that's filed under both gifts and kitchen counts once in each, and just once in the store. So a category's children don't always add up to its total, and the package says why. It can also show the hierarchy as a tree, list a category's items, compare several categories, and narrow the hierarchy to some of its items.

## A first example
Add the package to your project with `stet add PATH/TO/THIS/FOLDER local/rollup`. This program totals a small store, and prints the text below it.

```stet
import local/rollup { Category, Item, Rollup }

fn main() {
  categories = [
    Category { name: "store" },
    Category { name: "gifts", parents: ["store"] },
    Category { name: "kitchen", parents: ["store"] },
    Category { name: "mugs", parents: ["gifts", "kitchen"] },
  ]

  items = [
    Item { name: "candle", amount: 120, categories: ["gifts"] },
    Item { name: "pan", amount: 450, categories: ["kitchen"] },
    Item { name: "apron", amount: 80, categories: ["gifts", "kitchen"] },
    Item { name: "blue mug", amount: 200, categories: ["mugs"] },
  ]

  sales = Rollup.new(categories, items)
  Console.print(sales.tree_text())

  store = sales.figures("store") else panic("the store is a category")
  Console.print("The store's children add up to {store.children}, but its total is {store.total}:")
  repeats = sales.explain("store") else panic("the store is a category")
  for repeat in repeats { Console.print("  {repeat}") }
}
```
```text
total  exclusive  overlap
  850        850      280  store
  400        120        0    gifts
  120                          - candle
   80                          - apron
  200        200        0      mugs
  200                            - blue mug
  730        450        0    kitchen
  450                          - pan
   80                          - apron (see under gifts)
  200                          mugs (see under gifts)
  850        850        0  (everything)

The store's children add up to 1130, but its total is 850:
  the category 'mugs' (200) is counted 2 times: through 'gifts', 'kitchen'
  the item 'apron' (80) is counted 2 times: through 'gifts', 'kitchen'
```
That program is demo/main.stet. To run it here: `stet build demo/main.stet -o tmp/demo && tmp/demo`.

In that table, the *total* of gifts is 400, for the candle, the apron and the mug. Its *exclusive* total is 120, since only the candle belongs to gifts alone, and the others are in the kitchen too. The store's *overlap* is 280, since adding gifts to kitchen would count the apron and the mug twice.

## The input
`Rollup.new(categories, items)` checks the hierarchy and totals it. A category has a name and any number of parents, and one with none is at the top level. An item has a name, a whole-number amount and any number of categories.
- Categories may be given in any order. Naming a parent twice is the same as naming it once.
- An item that's in no category counts only toward the whole hierarchy, and is shown at the top level.
- An amount may be negative, as for a refund. An overlap can then be negative, and an exclusive total can be larger than the total.

It fails with a `Problem` if two categories or two items have the same name, if a parent or an item's category is unknown, or if the categories form a loop. A loop is named, as in `the categories form a loop: 'gifts' is under 'sale' is under 'gifts'`. It also fails if any of the five figures below doesn't fit in an Int, even if all the totals do, as when an item of 2^62 is in two children of one category.

## The figures
`figures(name)` returns a category's `Figures`, or none if there's no such category. `whole()` returns those of the whole hierarchy, as if it were one more category above the top-level ones.

| Figure | What it is |
|-|-|
| `total` | Every item under the category, at any depth, counted once. |
| `exclusive` | The items that belong to it alone, because every path to them from the top goes through it. |
| `own` | The items that are filed directly under it. |
| `children` | The sum of its children's totals. |
| `overlap` | What `own` and `children` count too often, so that `own + children - overlap == total`. |

## Explaining an overlap
`explain(name)` returns a list of *repeats*, or none if there's no such category. `explain_whole()` does the same for the whole hierarchy. A `Repeat` is an item or a category that `own + children` counts more than once. It has an `amount`, the children that it's counted `through`, and `is_own` if it's an item that's filed directly under the explained category. Its `excess()` is its amount for each time that it's counted after the first, and the excesses add up to the overlap.

A repeated category stands for the items that the explained category can only reach through it, and its amount is their sum. That's why the example names the mugs, and not the blue mug. If a red mug were filed under both mugs and gifts, the store could reach it without going through the mugs, so it would have a repeat of its own. If a category's amount doesn't fit in an Int, its items are listed singly in its place. A repeat whose amount is 0 is left out.

An explanation depends only on what's under its category. Putting the blue mug in a sale outside the store would change the exclusive total of the mugs, but not the store's explanation. So a repeated category's amount can differ from both its total and its exclusive total.

The repeats with the largest excesses come first, whatever their sign. In a tie, categories and any items that are listed in their place come before the other items. Within each kind, those that are filed nearest to the explained category come first. NOTES.md has the exact order.

## The display tree
`tree_text()` returns the table in the example, and `tree()` returns its rows as data, each with a depth. There's a row for each *filing*, which is one place where a category or an item sits. A category's items come before its children, each in the order that they were given.

Something that's filed in several places is shown in full just once, which in the whole tree is at its first row. Its other rows point there, by having that row's position in `shown_at`. They still show its amount, so that the children can be added up by eye.

Pass either call `with_items: false` for just the categories, a number of `levels` for just the top few, or both. With the same sales as above:

```stet
Console.print(sales.tree_text(levels: 2))
```
```text
total  exclusive  overlap
  850        850      280  store
  400        120        0    gifts
  730        450        0    kitchen
  850        850        0  (everything)
```
The top level is level 1, and the items and categories that are directly under a row are one level further down. A row's figures still count everything under it, shown or not. With 0 levels there are no rows, and the text has just its first and last lines. With at least as many as the tree has, you get the whole tree. A negative number is the caller's mistake, and doesn't compile or else panics.

There's one row for each filing that some path from the top reaches within those levels. A shared category's first row may be too deep to have room for what's under it. So when the whole tree has more levels than you asked for, a shared category is expanded at its highest row, or the first of those in a tie. Its other rows point there, even earlier ones. A shared item is always shown in full at its first row.

## Listing, comparing and narrowing
This program adds a sale beside the store, and asks three questions about it.

```stet
import local/rollup { Category, Item, Rollup }

fn main() {
  categories = [
    Category { name: "store" },
    Category { name: "sale" },
    Category { name: "gifts", parents: ["store"] },
    Category { name: "kitchen", parents: ["store"] },
    Category { name: "mugs", parents: ["gifts", "kitchen"] },
  ]

  items = [
    Item { name: "candle", amount: 120, categories: ["gifts"] },
    Item { name: "pan", amount: 450, categories: ["kitchen", "sale"] },
    Item { name: "apron", amount: 80, categories: ["gifts", "kitchen"] },
    Item { name: "blue mug", amount: 200, categories: ["mugs", "sale"] },
  ]

  sales = Rollup.new(categories, items)

  Console.print("The gifts are:")
  gifts = sales.list("gifts") else panic("gifts is a category")
  for item in gifts { Console.print("  {item.name}: {item.amount}") }

  together = sales.compare(["gifts", "sale"])
  Console.print("Gifts and sale brought in {together.total} together, and not {together.sum}:")
  for part in together.parts { Console.print("  {part}") }

  full_price = sales.narrow(all_of: ["kitchen"], without: ["sale"])
  Console.print("What's in the kitchen but not on sale brought in {full_price.whole().total}:")
  for item in full_price.list_whole() { Console.print("  {item.name}: {item.amount}") }
}
```
```text
The gifts are:
  candle: 120
  apron: 80
  blue mug: 200
Gifts and sale brought in 850 together, and not 1050:
  under just 'sale': 450 in 1 item
  under just 'gifts': 200 in 2 items
  under just 'gifts', 'sale': 200 in 1 item
What's in the kitchen but not on sale brought in 80:
  apron: 80
```
That program is demo/questions.stet. To run it here: `stet build demo/questions.stet -o tmp/questions && tmp/questions`.

| Call | What it returns |
|-|-|
| `list(name)` | The name and amount of each item under a category, at any depth, in the order they were given, or none if there's no such category. Pass `only_exclusive: true` for just those of its exclusive total. |
| `list_whole()` | All the items, even those in no category. |
| `compare(names)` | A `Comparison` of any categories, even one under another. A name that's chosen twice counts once, at its first place. |
| `narrow(any_of, all_of, without)` | A new `Rollup` with every category and link, but just the items that are under at least one of `any_of`, every one of `all_of` and none of `without`. A list that's empty or left out sets no condition. |

| In a `Comparison` | What it is |
|-|-|
| `total` | The items under at least one of the categories, each counted once. |
| `exclusive` | The items for which every path from the top goes through at least one of them. |
| `sum` | The categories' totals added together. |
| `overlap` | `sum - total`. |
| `parts` | A `Part` for each combination of them that some item is under, while under none of the others. It has those `categories` in the order chosen, its `items` as in a listing, and their `amount`. The largest come first, whatever their sign, and in a tie, the one whose first item was given earlier. |

`compare` and `narrow` fail with a `Refusal`:

| Case | When |
|-|-|
| `:unknown_category(name)` | This is the first name that isn't a category's. `narrow` looks in `any_of`, then `all_of`, then `without`. |
| `:comparison_overflow` | One of a comparison's four figures, or a part's amount, doesn't fit in an Int. |
| `:overflow(category)` | After narrowing, a figure of this category doesn't fit in an Int. It's none for the whole's. |

## Names
Names are compared exactly, so case and spaces matter: `"mug"` and `"mug "` are two names. The tree's text puts a name in single quotes if it begins or ends with a space, or could be mistaken for one of the table's own signs, as `- sale` or `(everything)` could. Adding invisible characters to such a name doesn't get around that. Other look-alikes, such as two spellings of é, aren't detected. They count as different names, though they look the same.

Names that are returned as data are exactly as you gave them. In all text (the tree's, and that of a `Repeat`, a `Part`, a `Problem` or a `Refusal`), a control character or a direction override is shown as U+FFFD, and a direction mark is left out. So a name can't add a line, or send an escape to the terminal.

## Speed and limits
A branch that's a plain tree is summed directly, with one addition for each link. Anything with several parents is tracked separately, but only until its paths meet again. Totaling 100,000 categories and a million items, a quarter of them shared, takes under a second. Nothing recurses, so any depth works. More than 2^30 categories, or links between them, are refused. There's no limit on the work that a call does, so the slow cases below run until they finish or memory runs out.

An item or a category with several parents costs a step for each link on its separate paths. So the slow cases have many of those, whose paths are very long or very wide. Each of these takes four times as much when its sizes double:

| Hierarchy | Call | Cost |
|-|-|-|
| 10,000 categories in 5,000 levels, each under both of those above it | `Rollup.new` | 0.7 s |
| 10,000 items in two categories, one of which is 10,000 levels deep | `Rollup.new` | 0.9 s |
| 10,000 items in two categories, one of which has 10,000 parents | `Rollup.new` | 4.5 s |
| One item that's filed in 10,000 categories | `explain`, for all of them | 5 s |
| 30,000 levels | `tree_text`, which indents each level | 2 GB |

An ordinary calendar of running totals is such a case. Take ten years of days, each under its own running total, which is under the next day's. With a million sales that are each filed under just a day, `Rollup.new` takes 0.3 s. If each is also in one of ten top-level product categories, it takes about 20 s, and `explain_whole` takes about as long again.

One call of `explain` can take about as long as `Rollup.new` did, or longer if its answer is very large. For great depths, use `tree` in place of `tree_text`, or pass `levels`. What's below the last level isn't visited, so the text of the top 3 of those 30,000 levels takes about a millisecond.

On those 100,000 categories and million items, a listing takes 0.04 s, and comparing or narrowing by 1,000 names takes 0.3 s. Each goes through the whole hierarchy, however small its answer is. They can cost more in three ways:
- `narrow` totals the kept items again, so it has the slow cases of `Rollup.new`. If every category has three random parents and every item three random categories, each takes 20 s at that size.
- A comparison's answer can be huge. In that same hierarchy, a million parts with 140 million names take 7.5 s and 8 GB.
- `compare` and `all_of` keep up to a bit for each category and chosen name. Comparing all 100,000 categories takes 3.5 s. Comparing very many can use up the memory, even if the answer is small. With 100,000 top-level categories and one item in each, comparing them all takes 1.3 GB, and with 300,000 it takes 11 GB.

## What's proved
Stet's prover has shown that these hold for any categories and items that you give `Rollup.new`. `stet prove --list-claims` lists the claims, and core/given.stet says what their words mean.

**The figures,** of each category and of the whole:
- An item counts exactly once toward every category above it, and toward no other.
- An exclusive total has just the items that can't be reached without going through the category.
- `own` and `children` are the sums described above, and `own + children - overlap` is the total.
- The whole's total is the plain sum of all the items. If no amount is negative, a category's total is at least that of any item or child in it, at least its exclusive total, and at most the whole's.

**Refusals:**
- `Rollup.new` always refuses a loop, a name that's used twice and an unknown category.
- It refuses nothing for a problem that it doesn't have. The categories that are named as a loop really form one, and a category that's named for an overflow really has a figure that doesn't fit in an Int.
- `compare` and `narrow` refuse the first unknown name. Otherwise they refuse exactly when something in their answer doesn't fit in an Int.

**An explanation,** for every call that returns:
- Its repeats' excesses add up to the overlap.
- Each repeat is a real item or category. It's counted at least twice, and `is_own` and `through` say just where.
- A repeat has its item's amount, or the sum of the items for which every path from the explained category goes through its category. In the whole's explanation, that's the exclusive total.
- Each item or category that's counted more than once has one repeat, apart from three cases, and there are no other repeats:
  - It has none if its amount is 0.
  - It has none if every path to it from the explained category goes through the same lower category, since the highest such category stands for it.
  - A category has none if its amount doesn't fit in an Int. Then each item that it would have stood for has one after all, unless that item's amount is 0.
- The largest excesses come first, whatever their sign, and the names in `through` are sorted.

**The rows of `tree`,** for every call that returns:
- Without `levels`, each category has one row under each of its parents, or at the top level if it has none. So does each item, unless items are left out.
- With `levels`, each of those filings has its row if some path from the top reaches it within that many levels, and no row is below the last level.
- There are no other rows, and each has the right depth and the right amount, whatever the number of levels.
- If a category or an item has several rows, just one shows it in full. The others point there, and have nothing under them.
- An item is shown in full at its first row. Without `levels`, so is a category.
- With `levels`, every category is expanded at the first of its highest rows, or else the tree leaves no filing out and every category is expanded at its first row.
- A branch's rows stay together, so indenting each row by its depth puts it under its parent.

**A listing** has just the items that its figure counts, each once with its name and amount, in the order they were given, and adds up to that figure. It's none just for an unknown category.

**A comparison:**
- Its four figures are the sums described above.
- It has one part for each combination that some item is under, and no other. Each has the right categories, items and amount, and all are in the orders described above.
- Every item under a chosen category is in exactly one part, and no other item is in any. The parts add up to the total, and those that name a category add up to that category's total.

**A narrowed hierarchy** has every category and link, and just the items that meet its conditions, with their filings and in their order. Its figures are right for those items, and what's proved of the other calls holds for it too. Narrowing by `any_of` and by `without`, with the same one or more names, gives two wholes that add up to the original.

**Ending and panics,** unless memory runs out:
- `Rollup.new`, `compare`, `narrow` and the listings always end.
- `figures`, `whole`, `compare` and the listings can't panic.
- `tree` can't panic if `levels` is left out or is at least 0. A negative number does panic, so check one that a user typed with `LevelCount.of(n)`, which is none if it's negative.
- `Rollup.new` and `narrow` can only panic if a sum overflows 128 bits. An explanation can only panic while it searches for the categories below, where one list index isn't proved to be in range. Both are checked at run time.

## What's only tested
- Rows that share a parent come in the order described above, and so do repeats that tie.
- An explanation stays the very same, ties included, if every category outside it is removed.
- Enough `levels` give the very same rows as leaving the option out, and levels that aren't shown cost almost nothing.
- All text is as described: that of `tree_text`, a `Problem`, a `Refusal`, a `Repeat` and a `Part`.
- An overflow names a category that has no other overflow below it.
- A narrowed hierarchy puts its rows, and repeats that tie, in the same order as one that's built from its items.
- The calls for explanations and trees always end, and `tree_text` doesn't panic.

The tests compare figures, explanations, listings, comparisons, narrowings, trees and their text (at every number of levels) with a plain model, on every loop-free way to link five categories and on generated hierarchies. They also try very wide ones, every way to link four categories for loops, amounts near the limits of an Int, names that are nearly alike or look like the text's layout, and every Unicode character in a name. test/large.stet runs a million items. No test is large enough to be refused for having over 2^30 categories or links, and the speeds above were measured by hand.

To check all of this, run `stet prove --thorough` and then `stet test --thorough --scripts`.
