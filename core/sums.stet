// Adds up the items under each category, counting each of them once.
//
// Amounts move up from the items to the top. Whatever has one parent is just added to that parent,
// so a branch that's a plain tree takes one addition for each link. Whatever has several is a
// shared part. It's tracked separately in the categories that its paths go through, and where they
// meet again it rejoins the plain sum.

import ./climb { climb }
import ./shape { Shape }

// A category's total is the sum of its two entries. They're wider than an amount, so that the order
// in which large amounts are added doesn't matter.
pub data Sums {
  // The items that can only be reached through the category.
  exclusive: List<i128>,
  // The items under the category that can be reached without it too.
  shared: List<i128>,
}

pub fn Sums.new(shape: Shape) -> Sums {
  zeros = List.filled(shape.parents.size, i128(0))
  var sums = Sums { exclusive: zeros, shared: zeros }
  for item in shape.items { sums.pass_up(shape, item.categories, item.amount) }

  // Children come first, so each category has its whole exclusive sum by the time it's passed up.
  for category in reverse 1..shape.parents.size {
    sums.pass_up(shape, shape.parents[category], sums.exclusive[category])
  }

  sums
}

pub fn Sums.total(self, category: Size) -> i128 { @exclusive[category] + @shared[category] }

fn Sums.pass_up(edit self, shape: Shape, parents: [Size], amount: i128) {
  if parents.size == 1 {
    @exclusive[parents[0]] += amount
    return
  }

  paths = climb(shape, parents)
  add_to_each(edit @shared, paths.passed, amount)
  @exclusive[paths.meeting] += amount
}

pub fn add_to_each(edit sums: List<i128>, categories: [Size], amount: i128) {
  for category in categories { sums[category] += amount }
}
