# Reviews

## 2027-01-07, at 5fc46ea
One small bug, in the text. No wrong figure was found.

### What was tried
All of it was run from a separate program that imports the package.
- 4,000 random hierarchies, with ties, refunds and repeated parents, each as built and after one and two narrowings. Their figures, listings, comparisons, rows and text (at seven numbers of levels and without the option, with and without items) all matched a new model in Python: 444,000 answers.
- By hand: explanations where shared items and shared branches meet, amounts at both ends of an Int, empty input, loops, and names with escapes, invisible marks or the text's own signs. Both demos print what README.md shows.
- For time: chains and a loop of 300,000 categories, 100,000 siblings with a million tied items, and one item filed in 100,000 categories. The text of the top 3 of 300,000 levels takes under a millisecond.

### Bugs
**1. A direction mark lets a name pass for the layout of `tree_text`.** It's minor: no figure changes, and such a name is unlikely unless someone writes it on purpose.

Input: the top-level categories `"(every\u{200e}thing)"` and `"gifts"`, the item `"pan"` of 5 in the first, and the item `"mug (see\u{200e} under gifts)"` of 7 in gifts.

Right answer: both odd names are in single quotes, as they are without the mark. NOTES.md says that a direction mark is left out, and that a name is quoted if it could pass for the layout, as one with `(everything)` or `(see under` in it does.

What it did: it left out the marks, and quoted neither. So there are two lines for the whole, one of them with 5 and not 12, and the mug's only row reads as a pointer to another.
```text
total  exclusive  overlap
    5          5        0  (everything)
    5                        - pan
    7          7        0  gifts
    7                        - mug (see under gifts)
   12         12        0  (everything)
```

### For the owner to decide
These follow from gaps that NOTES.md or README.md names, so they aren't counted as bugs.

**1. Asking for one more level can remove rows.** This comes from the open question in NOTES.md. Store and sale are at the top level, gifts is under store, cups is under gifts, and mugs is under both cups and sale. The one item is blue mug, 200, in mugs.
```text
levels: 3                 levels: 4
store                     store
  gifts                     gifts
    cups                      cups
sale                            mugs
  mugs                    sale
    - blue mug              mugs (see under cups)
```
With 4 levels the blue mug is nowhere, though it's on level 3 by way of sale, and "see under cups" leads to a row with nothing under it. With 3 levels it has a row that the whole tree has only on level 5. It isn't rare: in four made-up catalogs of 5,000 categories, a tenth of them with a second parent, going from 4 levels to 5 removed 8 to 30 categories. Should a few levels be the whole tree with its deep rows cut off, or have everything that some path reaches within those levels? Today it's neither, and the figures are right either way.

**2. A negative number of levels ends the caller's program.** `tree(levels: n)` compiles with a plain Int, and panics if n is -1, so a number that a user typed has to be checked first. README.md said only that `tree` can't panic.

**3. Listing every category in turn is slow,** since each listing goes through all the items. With 5,000 categories and a million items, listing 500 of the lowest categories took 7 s, so all of them would take over a minute. Explaining all 5,000 took 2 s.

**4. One item is enough for an accepted slow case.** With 30,000 categories, each under both the one before and the first, `Rollup.new` took 26 s. Asking for a few levels doesn't avoid that.

**5. Look-alike characters aren't quoted in `tree_text`.** A top-level name that begins with blank characters such as U+2800 or U+3164 looks like a child of the line above, and a category `– sale`, with an en dash, looks like an item.
