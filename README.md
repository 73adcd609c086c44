# rollup
A Stet package that totals a hierarchy whose categories and items may sit under several parents. A product that's filed under both gifts and kitchen counts once in each, and once in the store. When children don't add up to their parent, it says why.

Add it with `stet add PATH/TO/THIS/FOLDER local/rollup`, and then:

```stet
import local/rollup { Category, Item, Rollup }

fn main() {
  categories = [
    Category { name: "store" },
    Category { name: "gifts", parents: ["store"] },
    Category { name: "kitchen", parents: ["store"] },
    Category { name: "mugs", parents: ["gifts", "kitchen"] },
  ]

  items = [
    Item { name: "candle", amount: 120, categories: ["gifts"] },
    Item { name: "pan", amount: 450, categories: ["kitchen"] },
    Item { name: "apron", amount: 80, categories: ["gifts", "kitchen"] },
    Item { name: "blue mug", amount: 200, categories: ["mugs"] },
  ]

  sales = Rollup.new(categories, items)
  Console.print(sales.tree_text())

  store = sales.figures("store") else panic("the store is a category")
  Console.print("The store's children add up to {store.children}, but its total is {store.total}:")
  repeats = sales.explain("store") else panic("the store is a category")
  for repeat in repeats { Console.print("  {repeat}") }
}
```
```text
total  exclusive  overlap
  850        850      280  store
  400        120        0    gifts
  120                          - candle
   80                          - apron
  200        200        0      mugs
  200                            - blue mug
  730        450        0    kitchen
  450                          - pan
   80                          - apron (see under gifts)
  200                          mugs (see under gifts)
  850        850        0  (everything)

The store's children add up to 1130, but its total is 850:
  the category 'mugs' (200) is counted 2 times: through 'gifts', 'kitchen'
  the item 'apron' (80) is counted 2 times: through 'gifts', 'kitchen'
```
That program is demo/main.stet. To run it here: `stet build demo/main.stet -o tmp/demo && tmp/demo`.

## The calls
| Call | What it returns |
|-|-|
| `Rollup.new(categories, items)` | The totaled hierarchy. It fails with a `Problem` for a loop, a name that's used twice, an unknown category, or a figure that doesn't fit in an Int. |
| `figures(name)` | A category's `Figures`, or none if there's no such category. |
| `explain(name)` | The shared items and branches that make up its overlap, largest first, each with the children that repeat it. |
| `whole()`, `explain_whole()` | The same for the whole hierarchy, as if it were one category above the top-level ones. |
| `tree()` | The display tree, as a list of rows with depths. A shared branch is expanded where it first appears, and its other rows have that row's position in `shown_at`. |
| `tree_text()` | That tree as the table above. Pass either call `with_items: false` for just the categories. |

| Figure | What it is |
|-|-|
| `total` | Every item under the category, counted once. |
| `exclusive` | The items that belong to it alone: every path to them from the top goes through it. |
| `own` | The items that are filed directly under it. |
| `children` | The sum of its children's totals. |
| `overlap` | What those two count too often, so `own + children - overlap == total`. |

A loop is named, as in `the categories form a loop: 'gifts' is under 'sale' is under 'gifts'`.

## Speed
A branch that's a plain tree is summed directly, with one addition for each link. Anything with several parents is tracked separately, but only until its paths meet again. Totaling 100,000 categories and a million items, a quarter of them shared, takes under a second. Nothing recurses, so any depth works.

A shared part costs a step for each link on its separate paths. So the slow cases are many shared parts whose paths are very long or very wide. Each of these takes four times as much when its sizes double:

| Hierarchy | Call | Cost |
|-|-|-|
| 10,000 categories in 5,000 levels, each under both of those above it | `Rollup.new` | 0.7 s |
| 10,000 items in two categories, one of which is 10,000 levels deep | `Rollup.new` | 0.9 s |
| 10,000 items in two categories, one of which has 10,000 parents | `Rollup.new` | 4.5 s |
| One item that's filed in 10,000 categories | `explain`, for all of them | 5 s |
| 30,000 levels | `tree_text`, which indents each level | 2 GB |

One call of `explain` can take about as long as `Rollup.new` did, or longer if its answer is very large. For great depths, use `tree` in place of `tree_text`.

## What's proved
These are proved for any categories and items that you give `Rollup.new`. `stet prove --list-claims` lists the claims, and core/given.stet says what their words mean.

**The figures,** of each category and of the whole:
- An item counts exactly once toward every category above it, and toward no other.
- An exclusive total has just the items that can't be reached without going through the category.
- `own` and `children` are the sums described above, and `own + children - overlap` is the total.
- The whole's total is the plain sum of all the items. If no amount is negative, a category's total is at least that of any item or child in it, at least its exclusive total, and at most the whole's.

**Refusals:**
- A loop, a name that's used twice and an unknown category are always refused.
- Nothing is refused for a problem that it doesn't have. The categories that are named as a loop really form one, and a category that's named for an overflow really has a figure that doesn't fit in an Int.
- `Rollup.new` always ends. It can't panic, unless a sum overflows 128 bits, which is checked at run time. `figures`, `whole` and `tree` can't panic. Nor can an explanation, except at one index in its search for the categories below, which is checked at run time. None of this covers running out of memory.

**An explanation,** for every call that returns:
- Its repeats' excesses add up to the overlap.
- Each repeat is a real item or category with the right amount, which isn't 0. It's counted at least twice, and `is_own` and `through` say just where.
- It has one entry for each item or category whose amount isn't 0, that's counted more than once, and that doesn't belong to one lower category alone. It has no others.
- The largest excesses come first, whatever their sign, and the names in `through` are sorted.

**The rows of `tree`,** for every call that returns:
- Each category has one row under each of its parents, or at the top level if it has none. So does each item, unless items are left out. There are no other rows, and each has the right amount and depth.
- Only a member's first row has rows under it, and all its others point to that one.
- A branch's rows stay together, so indenting each row by its depth puts it under its parent.

## What's only tested
- The order of the rows that share a parent.
- All text: `tree_text`, and the messages of a `Problem` and a `Repeat`.
- That an overflow names a category with no other overflow below it.
- That the calls for explanations and trees end, and that `tree_text` doesn't panic.

The tests compare figures, explanations, trees and their text with a plain model, on every loop-free way to link five categories, on generated hierarchies and on very wide ones. They also try every way to link four categories for loops, amounts near the limits of an Int, and names that are nearly alike or look like the text's layout. test/large.stet runs a million items. No test is large enough to be refused for having over 2^30 categories or links, and the speeds above were measured by hand.
