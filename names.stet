// Shows names in text for people to read. A name may come from anywhere, such as a supplier's file.

part of rollup

// Returns a name in quotes that's safe in any text. It goes through a table of one cell, so that
// the same characters are replaced or left out as in the tree's text.
fn safely_quoted(name: Str) -> Text { unicode.format_table([["'{name}'"]], []).trim_suffix("\n") }

// Returns a name for a cell of the tree's table. It's quoted if it needs that as it's given, or as
// it's seen. It still has any control characters, so it's only safe once `format_table` has had it.
fn raw_name_for_table(name: Str) -> Text {
  is_plain = looks_plain(name)
    and (not name.chars.any(has_no_width)
      or looks_plain(unicode.split_where(name, has_no_width).join("")))

  if is_plain { name } else { "'{name}'" }
}

// Whether a name can't pass for indentation or one of the text's own signs, and hides no space at
// its end.
fn looks_plain(name: Str) -> Bool {
  name.chars.first() is some(first)
    and not first.is_space()
    and not has_no_width(first)
    and first is not '-' | '\''
    and name.chars.last() is some(last)
    and not last.is_space()
    and not name.contains("(see under")
    and not name.contains("(everything)")
}

fn has_no_width(c: Char) -> Bool { unicode.char_width(c) == 0 }
