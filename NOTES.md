# Notes

## Open questions
None.

## Rules that must always hold
1. An item counts exactly once toward every category above it, however many paths lead there, and
   toward no other.
2. A category's own items plus its children's totals, less its overlap, equal its total.
3. An exclusive total has just the items that can't be reached without going through the category.
4. The explanation of an overlap names what was repeated and where, and adds up to that overlap.
   Nothing outside the category changes it.
5. A loop of categories is refused and named, and a hierarchy without one is never refused as a loop.
6. The display tree has one row for each filing that some path from the top reaches within the levels
   that were asked for, and no other row, so none is below the last level. It expands each shared
   branch that's shown once, and points to that place from every other. The number of levels never
   changes a figure, and enough levels for the whole tree give the same answer as leaving them out.
7. A figure is exact, or else the input is refused. Nothing is wrapped, rounded or dropped.
8. A listing has exactly the items that its figure counts, and adds up to that figure.
9. In a comparison, every item under a chosen category is in exactly one part, and no other item is
   in any. So the parts add up to the comparison's total, and those that name a category add up to
   that category's total.
10. A narrowed hierarchy has exactly the items that meet its conditions, and keeps all these rules.

## Other rules
- An item may have the same name as a category.
- If the input has several problems, one is reported. A loop that's named may not be the shortest.
- When a shared category's items are listed singly, that covers those of the categories below it too.
- Repeats that tie follow a walk down from the explained category, a level at a time, that takes each
  category's children in the order they were given. Repeated categories come first, as the walk
  reaches them, and items that are listed singly take their category's place. Items go by the first
  category on the walk that has them, and then by the order they were given.
- In `tree_text`, a name is put in single quotes if it's empty, begins or ends with a space, begins
  with a character of no width, `-` or `'`, or has `(see under` or `(everything)` in it. It's quoted
  too if any of that holds with its characters of no width taken out. A space is any of Unicode's,
  even a tab or a newline.
- A part's text has commas in its count of items too, as in `in 1,200 items`.
