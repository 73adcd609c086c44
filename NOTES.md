# Notes

## Open questions
- **What is an exclusive total?** SPEC.md doesn't say. Here it's the items that belong to a category
  alone: every path from the top of the hierarchy to the item goes through that category. The other
  common meaning, the items filed directly under it, is reported too, as `own`.
- **May an amount be negative?** "Whole-number" is taken to allow it, as for a refund. An overlap can
  then be negative, and an exclusive total can be larger than the total.
- **Should a hierarchy be refused when all its totals fit?** It is, if any other figure doesn't fit
  in an Int, as when an item of 2^62 is in two children. The alternative is 128-bit figures.
- **Should messages hide control characters?** The text of a `Problem` or a `Repeat` has each name
  as it was given, so printing it prints a name's newline or terminal escape. The alternative is to
  replace them, as `tree_text` does.
- **Do the slow cases in README.md matter?** They need thousands of levels or parents, and aren't
  refused. If such input is real or untrusted, the package needs a limit on its work, or to follow
  the paths once for all that's filed in the same places.

## Rules that must always hold
1. An item counts exactly once toward every category above it, however many paths lead there, and
   toward no other.
2. A category's own items plus its children's totals, less its overlap, equal its total.
3. An exclusive total has just the items that can't be reached without going through the category.
4. The explanation of an overlap names what was repeated and where, and adds up to that overlap.
5. A loop of categories is refused and named, and a hierarchy without one is never refused as a loop.
6. The display tree leaves nothing out, expands each shared branch once, and points to that place
   from every other.
7. A figure is exact, or else the input is refused. Nothing is wrapped, rounded or dropped.

## Other rules
- Names are compared exactly, so case and spaces matter. An item may have the same name as a category.
- Categories may be given in any order. Naming a parent twice is the same as naming it once.
- An item that's in no category counts only toward the whole, and is shown at the top level.
- If the input has several problems, one is reported. A loop that's named may not be the shortest.
- More than 2^30 categories, or links between them, are refused, since `graph` holds no more.
- An explanation lists a shared category with its exclusive total. What's under it and also filed
  elsewhere has its own entry. A repeat whose amount is 0 is left out.
- In the display tree, a category's items come before its children, each in the order they were given.
- A row that points elsewhere still shows its amount, so that the children can be added up by eye.
- In `tree_text`, a control character in a name is shown as U+FFFD, and a direction mark is left out.
- There a name is put in single quotes if it could pass for the layout: if it's empty, begins with a
  space, a character with no width, `-` or `'`, or has `(see under` or `(everything)` in it.
