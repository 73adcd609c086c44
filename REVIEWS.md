# Reviews

## 2027-01-07, at 5fc46ea
One small bug, in the text. No wrong figure was found.

### What was tried
All of it was run from a separate program that imports the package.
- 4,000 random hierarchies, with ties, refunds and repeated parents, each as built and after one and two narrowings. Their figures, listings, comparisons, rows and text (at seven numbers of levels and without the option, with and without items) all matched a new model in Python: 444,000 answers.
- By hand: explanations where shared items and shared branches meet, amounts at both ends of an Int, empty input, loops, and names with escapes, invisible marks or the text's own signs. Both demos print what README.md shows.
- For time: chains and a loop of 300,000 categories, 100,000 siblings with a million tied items, and one item filed in 100,000 categories. The text of the top 3 of 300,000 levels takes under a millisecond.

### Bugs
**1. A direction mark lets a name pass for the layout of `tree_text`.** It's minor: no figure changes, and such a name is unlikely unless someone writes it on purpose.

Input: the top-level categories `"(every\u{200e}thing)"` and `"gifts"`, the item `"pan"` of 5 in the first, and the item `"mug (see\u{200e} under gifts)"` of 7 in gifts.

Right answer: both odd names are in single quotes, as they are without the mark. NOTES.md says that a direction mark is left out, and that a name is quoted if it could pass for the layout, as one with `(everything)` or `(see under` in it does.

What it did: it left out the marks, and quoted neither. So there are two lines for the whole, one of them with 5 and not 12, and the mug's only row reads as a pointer to another.
```text
total  exclusive  overlap
    5          5        0  (everything)
    5                        - pan
    7          7        0  gifts
    7                        - mug (see under gifts)
   12         12        0  (everything)
```

### For the owner to decide
These follow from gaps that NOTES.md or README.md names, so they aren't counted as bugs.

**1. Asking for one more level can remove rows.** This comes from the open question in NOTES.md. Store and sale are at the top level, gifts is under store, cups is under gifts, and mugs is under both cups and sale. The one item is blue mug, 200, in mugs.
```text
levels: 3                 levels: 4
store                     store
  gifts                     gifts
    cups                      cups
sale                            mugs
  mugs                    sale
    - blue mug              mugs (see under cups)
```
With 4 levels the blue mug is nowhere, though it's on level 3 by way of sale, and "see under cups" leads to a row with nothing under it. With 3 levels it has a row that the whole tree has only on level 5. It isn't rare: in four made-up catalogs of 5,000 categories, a tenth of them with a second parent, going from 4 levels to 5 removed 8 to 30 categories. Should a few levels be the whole tree with its deep rows cut off, or have everything that some path reaches within those levels? Today it's neither, and the figures are right either way.

**2. A negative number of levels ends the caller's program.** `tree(levels: n)` compiles with a plain Int, and panics if n is -1, so a number that a user typed has to be checked first. README.md said only that `tree` can't panic.

**3. Listing every category in turn is slow,** since each listing goes through all the items. With 5,000 categories and a million items, listing 500 of the lowest categories took 7 s, so all of them would take over a minute. Explaining all 5,000 took 2 s.

**4. One item is enough for an accepted slow case.** With 30,000 categories, each under both the one before and the first, `Rollup.new` took 26 s. Asking for a few levels doesn't avoid that.

**5. Look-alike characters aren't quoted in `tree_text`.** A top-level name that begins with blank characters such as U+2800 or U+3164 looks like a child of the line above, and a category `– sale`, with an en dash, looks like an item.

## 2027-01-07, at 825fe68
No new bug was found. The code hasn't changed since the review above, so its bug and its five questions still stand.

### What was tried
This review looked where that one didn't, again from a separate program that imports the package.
- 12,000 random hierarchies of up to 140 categories, given in any order, with ties, refunds, amounts at both ends of an Int and planted mistakes. All of these matched a new model in Python, which explains an overlap one item at a time:
  - 1.1 million explanations, before and after narrowing, with their text. Some 1,200 had an excess that doesn't fit in an Int.
  - 24,000 comparisons with their parts' text, 1,300 of them of more than 64 categories.
  - 4,700 refusals, for loops, repeated or unknown names and overflows, often with several problems at once.
- Every Unicode character in `tree_text`, both at the start of a name and inside one. None adds a line, and no control character gets through.
- The tree before and after the ticket, on 100,000 categories and a million items. Without `levels`, the text is the same to the byte, and it and the rows take as long as they did.
- For time: a million items that are each in eight separate trees, calendars with running and rolling totals, layers that are fully linked, a name of 1 MB, long names that are nearly alike, and one parent named two million times.
- `stet release` passes on a clean clone, and so does `stet prove deps` in the program that imports it.

### For the owner to decide
These also follow from gaps that NOTES.md or README.md names, so they aren't counted as bugs.

**1. Filing an item somewhere else changes how an overlap is explained.** Gifts and kitchen are under store, mugs is under both, and sale is at the top level. Blue mug, 200, and red mug, 5, are in mugs. The store's overlap is explained by `the category 'mugs' (205) is counted 2 times`. Put the blue mug in sale too, and the overlap is still 205, but it reads:
```text
the item 'blue mug' (200) is counted 2 times: through 'gifts', 'kitchen'
the category 'mugs' (5) is counted 2 times: through 'gifts', 'kitchen'
```
The tree shows 205 for mugs, and this text doesn't say that the 5 is only part of it. With both mugs in sale, mugs isn't named at all, though its two parents are the whole cause. So where every item also has a brand or a date in a separate tree, an explanation lists single items and never a shared branch. The sums are right. Should what's outside a category affect its explanation?

**2. A large comparison can use up the memory, even when its answer is small.** With 300,000 top-level categories and one item in each, comparing them all took 7 s and 11 GB, for 300,000 parts of one name and one item. With 100,000 it took 1.3 GB, so at that rate 500,000 would need 30 GB. README.md mentions a bit for each category and chosen name, but gives only a time.

**3. An ordinary calendar is one of the accepted slow cases.** Take ten years of days, each under its own running total, which is under the next day's. With a million sales that are each filed under a day, `Rollup.new` took 0.3 s. With each also in one of ten top-level product categories, it took 20 s, and `explain_whole` 23 s more.

**4. Names that look the same count as two, without a warning.** The items `"mug"` and `"mug "`, of 200 each, aren't refused as a repeat, and total 400. `tree_text` quotes a space at the start of a name but not at its end, so their lines look the same. So do the categories `"caf\u{e9}"` and `"cafe\u{301}"`. If only the first exists, an item in the second is refused with `'café', which isn't a category`.

**5. An explanation's text passes a name's terminal escapes on.** An item named `"mug\u{1b}[2J"` in two categories is safe in `tree_text`. But the text of its repeat has the escape, which clears the screen, and README.md's first example prints that text just after the table. This matters if names come from outside, as from a supplier's file.
