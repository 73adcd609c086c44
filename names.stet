// Shows names in text for people to read. A name may come from anywhere, such as a supplier's file.

part of rollup

// Puts a name in a sentence. It goes through a table of one cell, so that the same characters are
// replaced or left out as in the tree's text.
fn quoted(name: Str) -> Text { unicode.format_table([["'{name}'"]], []).trim_suffix("\n") }
