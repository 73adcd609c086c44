// Why the sums are right. At any time, the categories below some `limit` have been passed up and
// the rest haven't. What a category has, plus what's still on its way there, never changes.

part of sums

// What the first `limit` categories hold that will count toward the total of `category`.
spec fn due_to_total(shape: Shape, held: [i128], limit: Int, category: Int) -> Int {
  if limit <= 0 or limit > held.size { return 0 }
  due_to_total(shape, held, limit - 1, category)
    + if shape.is_within(limit - 1, category) { held[limit - 1] + 0 } else { 0 }
}

// What they hold that will count toward its exclusive total.
spec fn due_to_exclusive(shape: Shape, held: [i128], limit: Int, category: Int) -> Int {
  if limit <= 0 or limit > held.size { return 0 }
  due_to_exclusive(shape, held, limit - 1, category)
    + if shape.is_only_within(limit - 1, category) { held[limit - 1] + 0 } else { 0 }
}

// Adding to what one category holds adds to what's due to those above it.
proof fn add_to_held(
  shape: Shape,
  before: [i128],
  after: [i128],
  at: Size,
  limit: Int,
  category: Int,
) {
  require at < before.size, before.size == after.size, limit <= before.size
  require every other in 0..before.size { other == at or before[other] == after[other] }
  claim due_to_total(shape, after, limit, category) - due_to_total(shape, before, limit, category)
    == if at < limit and shape.is_within(at, category) { after[at] - before[at] } else { 0 }
  claim due_to_exclusive(shape, after, limit, category)
      - due_to_exclusive(shape, before, limit, category)
    == if at < limit and shape.is_only_within(at, category) { after[at] - before[at] } else { 0 }

  if limit > 0 { add_to_held(shape, before, after, at, limit - 1, category) }
}

proof fn nothing_is_due(shape: Shape, held: [i128], limit: Int, category: Int) {
  require every amount in held { amount == 0 }
  claim due_to_total(shape, held, limit, category) == 0
  claim due_to_exclusive(shape, held, limit, category) == 0

  if limit > 0 { nothing_is_due(shape, held, limit - 1, category) }
}

// What the category's total will be, once the first `limit` categories have been passed up too.
spec fn Sums.final_total(self, shape: Shape, limit: Int, category: Int) -> Int {
  if not (0 <= category < @exclusive.size and category < @shared.size) { return 0 }
  @shared[category]
    + due_to_total(shape, @exclusive, limit, category)
    + if category >= limit { @exclusive[category] + 0 } else { 0 }
}

spec fn Sums.final_exclusive(self, shape: Shape, limit: Int, category: Int) -> Int {
  if not 0 <= category < @exclusive.size { return 0 }
  due_to_exclusive(shape, @exclusive, limit, category)
    + if category >= limit { @exclusive[category] + 0 } else { 0 }
}
