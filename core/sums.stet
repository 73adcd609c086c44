// Adds up the items under each category, counting each of them once.
//
// Amounts move up from the items to the top. Whatever has one parent is just added to that parent,
// so a branch that's a plain tree takes one addition for each link. Whatever has several is a
// shared part. It's tracked separately in the categories that its paths go through, and where they
// meet again it rejoins the plain sum.

part proofs/sums

import ./climb { climb }
import ./shape { Shape, are_distinct, are_some_before }

// A category's total is the sum of its two entries. They're wider than an amount, so that the order
// in which large amounts are added doesn't matter.
pub data Sums {
  // The items that can only be reached through the category.
  exclusive: List<i128>,
  // The items under the category that can be reached without it too.
  shared: List<i128>,
}

pub fn Sums.new(shape: Shape) -> Sums {
  claim result.is_sized_for(shape)
  claim every category in 0..shape.parents.size {
    result.exclusive[category] + result.shared[category] == shape.total_of(shape.items, category)
      and result.exclusive[category] == shape.exclusive_of(shape.items, category)
  }

  size = shape.parents.size
  zeros = List.filled(size, i128(0))
  var sums = Sums { exclusive: zeros, shared: zeros }
  for at, item in shape.items {
    invariant every each in 0..size {
      sums.final_total(shape, size, each) == shape.total_of(shape.items[..at], each)
    }

    invariant every each in 0..size {
      sums.final_exclusive(shape, size, each) == shape.exclusive_of(shape.items[..at], each)
    }

    sums.pass_up(shape, item.categories, item.amount)
  }

  // Children come first, so each category has its whole exclusive sum by the time it's passed up.
  for category in reverse 1..size {
    invariant every each in 0..size {
      sums.final_total(shape, category, each) == shape.total_of(shape.items, each)
    }

    invariant every each in 0..size {
      sums.final_exclusive(shape, category, each) == shape.exclusive_of(shape.items, each)
    }

    sums.pass_up(shape, shape.parents[category], sums.exclusive[category])
  }

  sums
}

pub fn Sums.total(self, category: Size) -> i128 { add(@exclusive[category], @shared[category]) }

pub spec fn Sums.is_sized_for(self, shape: Shape) -> Bool {
  @exclusive.size == shape.parents.size and @shared.size == shape.parents.size
}

// Hands up the amount of something that's filed under `parents`.
fn Sums.pass_up(edit self, shape: Shape, parents: [Size], amount: i128) {
  proved require @is_sized_for(shape) and are_some_before(parents, shape.parents.size)
  claim @is_sized_for(shape)
  claim every limit in 0..=shape.parents.size {
    if are_some_before(parents, limit) { @has_gained(old self, shape, limit, parents, amount) }
  }

  // With one parent, this is a link of a plain tree, and there's nothing to track.
  var meeting = parents[0]
  if parents.size > 1 {
    paths = climb(shape, parents)
    add_to_each(edit @shared, paths.passed, amount)
    meeting = paths.meeting
  }

  @exclusive[meeting] = add(@exclusive[meeting], amount)

  // From the meeting upward, the amount travels with all else that the meeting holds.
  proof add_to_held(shape, old @exclusive, @exclusive, meeting)
}

pub fn add_to_each(edit sums: List<i128>, categories: [Size], amount: i128) {
  proved require every category in categories { category < sums.size }
  claim sums.size == old sums.size
  claim if are_distinct(categories) {
    every category in 0..sums.size {
      sums[category] == (old sums)[category] + if categories.has(category) { amount } else { 0 }
    }
  }

  for category in categories { sums[category] = add(sums[category], amount) }
}

// This is a function of its own so that its overflow is the only panic that `Rollup.new` allows.
fn add(sum: i128, amount: i128) -> i128 { sum + amount }
