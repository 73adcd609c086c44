// Facts about lists that std doesn't have.

// A sum over some different numbers is a sum over all of them, with the rest left out.
pub proof fn sum_over_range(numbers: [Int], limit: Int, f: fn(Int) -> Int, chosen: fn(Int) -> Int) {
  require numbers.all_distinct(number => number), every number in numbers { 0 <= number < limit }
  require every number in 0..limit {
    chosen(number) == if numbers.has(number) { f(number) } else { 0 }
  }

  claim numbers.sum(f) == range_list(0, limit).sum(chosen)

  sum_over_members(numbers, limit, f)
}

proof fn sum_over_members(numbers: [Int], limit: Int, f: fn(Int) -> Int) {
  decreases numbers.size
  require numbers.all_distinct(number => number), every number in numbers { 0 <= number < limit }
  claim numbers.sum(f)
    == range_list(0, limit).sum(number => if numbers.has(number) { f(number) } else { 0 })

  if numbers.last() is some(last) {
    rest = numbers[..numbers.size - 1]
    sum_over_members(rest, limit, f)
    sum_differs_at(
      range_list(0, limit),
      last,
      number => if numbers.has(number) { f(number) } else { 0 },
      number => if rest.has(number) { f(number) } else { 0 },
    )
  }
}

pub proof fn counted_once<T: Exact + Equal>(items: [T]) {
  require every item in items { items.count_of(item) <= 1 }
  claim items.all_distinct(item => item)

  if items.size > 0 { counted_once(items[..items.size - 1]) }
}

// Filtering a list gives the same items as filtering its positions.
pub proof fn filter_by_position<T: Exact>(
  items: [T],
  passes: fn(T) -> Bool,
  passes_at: fn(Int) -> Bool,
) {
  spec positions = range_list(0, items.size).filter(passes_at)

  decreases items.size
  require every at, item in items { passes_at(at) == passes(item) }

  claim items.filter(passes).size == positions.size
  claim every at, position in positions {
    0 <= position < items.size and identical(items.filter(passes)[at], items[position])
  }

  if items.size > 0 {
    filter_by_position(items[..items.size - 1], passes, passes_at)
  }
}
