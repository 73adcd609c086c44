// Looks up the categories that a caller chose, and says why a question about them is refused.

part of rollup

pub type Refusal =
  | unknown_category(Text)
  // One of a comparison's figures, or the amount of one of its parts, doesn't fit in an Int.
  | comparison_overflow
  // After narrowing, one of this category's figures doesn't fit. It's none for the whole's.
  | overflow(category: Text?)

Refusal is Shown {
  fn text(self) -> Text {
    match self {
      :unknown_category(name) => "{safely_quoted(name)} isn't a category"
      :comparison_overflow => "a figure of the comparison (total, exclusive, sum, overlap or a part) doesn't fit in an Int"
      :overflow(category) => "{Problem.overflow(category)}"
    }
  }
}

// Returns the numbers of these categories, each once, at the first place where it was chosen.
fn Rollup.chosen_numbers(self, names: [Text]) -> List<Size> fails Refusal {
  claim fails == (@first_unknown(names) is not none)
  claim if fails refusal {
    refusal is :unknown_category(name) and @first_unknown(names) == name
  }

  claim if succeeds {
    are_distinct(result)
      and (every name in names {
        @hierarchy.numbers.get(name) is some(number) and result.has(number)
      })
      and every number in result {
        top < number < @hierarchy.names.size and names.has(@hierarchy.names[number])
      }
  }

  claim if succeeds {
    every j in 0..result.size {
      every i in 0..j {
        is_earlier(names, @hierarchy.names[result[i]], @hierarchy.names[result[j]])
      }
    }
  }

  var numbers = Set<Size>()
  for name in names {
    number = @hierarchy.numbers.get(name) else fail :unknown_category(name)
    numbers.add(number)
  }

  numbers.keys()
}

// The claims are written in terms of these definitions, which are never compiled.

spec fn Rollup.first_unknown(self, names: [Text]) -> Text? {
  names[try names.find_where(name => not @hierarchy.numbers.has(name))]
}

// Whether both names are in the list, and `a` first appears before `b` does.
spec fn is_earlier(names: [Text], a: Text, b: Text) -> Bool {
  names.find(a) is some(i) and names.find(b) is some(j) and i < j
}

spec fn Rollup.is_item_in(self, item: Int, category: Text) -> Bool {
  @hierarchy.numbers.get(category) is some(number) and is_item_under(@hierarchy.shape, item, number)
}
