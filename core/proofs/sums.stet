// Why the sums are right. At any time, the categories below some `limit` have been passed up and
// the rest haven't. What a category has, plus what's still on its way there, never changes.

part of sums

// What the first `limit` categories hold that will count toward the total of `category`.
spec fn due_to_total(shape: Shape, held: [i128], limit: Int, category: Int) -> Int {
  if limit <= 0 or limit > held.size { return 0 }
  due_to_total(shape, held, limit - 1, category)
    + if shape.is_within(limit - 1, category) { held[limit - 1] } else { 0 }
}

// What they hold that will count toward its exclusive total.
spec fn due_to_exclusive(shape: Shape, held: [i128], limit: Int, category: Int) -> Int {
  if limit <= 0 or limit > held.size { return 0 }
  due_to_exclusive(shape, held, limit - 1, category)
    + if shape.is_only_within(limit - 1, category) { held[limit - 1] } else { 0 }
}

// What the category's total will be, once the first `limit` categories have been passed up too.
spec fn Sums.final_total(self, shape: Shape, limit: Int, category: Int) -> Int {
  if not (0 <= category < @exclusive.size and category < @shared.size) { return 0 }
  @shared[category]
    + due_to_total(shape, @exclusive, limit, category)
    + if category >= limit { @exclusive[category] } else { 0 }
}

spec fn Sums.final_exclusive(self, shape: Shape, limit: Int, category: Int) -> Int {
  if not 0 <= category < @exclusive.size { return 0 }
  due_to_exclusive(shape, @exclusive, limit, category)
    + if category >= limit { @exclusive[category] } else { 0 }
}

// Whether `amount` is now on its way to just the categories above `parents`, once to each.
spec fn Sums.has_gained(
  self,
  before: Sums,
  shape: Shape,
  limit: Int,
  parents: [Size],
  amount: i128,
) -> Bool {
  every category in 0..shape.parents.size {
    @final_total(shape, limit, category) - before.final_total(shape, limit, category)
        == (if shape.is_under(parents, category) { amount } else { 0 })
      and @final_exclusive(shape, limit, category) - before.final_exclusive(shape, limit, category)
        == (if shape.is_only_under(parents, category) { amount } else { 0 })
  }
}

// Adding to what one category holds adds as much to what's due to those above it.
proof fn add_to_held(shape: Shape, before: [i128], after: [i128], at: Size) {
  require at < before.size, before.size == after.size
  require every other in 0..before.size { other == at or before[other] == after[other] }
  claim every limit in 0..=before.size {
    every category in 0..before.size {
      due_to_total(shape, after, limit, category) - due_to_total(shape, before, limit, category)
        == if at < limit and shape.is_within(at, category) { after[at] - before[at] } else { 0 }
    }
  }

  claim every limit in 0..=before.size {
    every category in 0..before.size {
      due_to_exclusive(shape, after, limit, category)
          - due_to_exclusive(shape, before, limit, category)
        == if at < limit and shape.is_only_within(at, category) {
          after[at] - before[at]
        } else {
          0
        }
    }
  }
}
