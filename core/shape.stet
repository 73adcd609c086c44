// A hierarchy with numbers in place of its names, which is all that the arithmetic needs.

// Category 0 stands for the whole hierarchy. It's the parent of each category that was given none,
// and holds each item that was filed nowhere.
pub const top = 0

pub data FiledItem { amount: Int, categories: List<Size> }

// A parent has a lower number than its children, so there can't be a loop.
pub data Shape { parents: List<List<Size>>, items: List<FiledItem> }
  where parents.size > top and parents[top].is_empty(),
    every category in 1..parents.size { are_some_before(parents[category], category) },
    every item in items { are_some_before(item.categories, parents.size) },
    every each in parents { is_rising(each) },
    every item in items { is_rising(item.categories) }

// Whether there's at least one category, and all have numbers less than `limit`.
pub fn are_some_before(categories: [Size], limit: Int) -> Bool {
  not categories.is_empty() and categories.all(category => category < limit)
}

// A list of parents is kept in rising order, which is a quick way to check that none is there
// twice.
pub fn is_rising(categories: [Size]) -> Bool {
  claim result == every at in 1..categories.size { categories[at - 1] < categories[at] }
  claim if result { are_distinct(categories) }

  every at in 1..categories.size { categories[at - 1] < categories[at] }
}

// The claims are written in terms of these definitions, which are never compiled.

// Whether some path leads up from `category` to `ancestor`, which may be the category itself.
pub spec fn Shape.is_within(self, category: Int, ancestor: Int) -> Bool {
  decreases max(category, 0)

  claim if result { ancestor <= category }

  if category == ancestor { return true }
  top < category < @parents.size
    and any parent in @parents[category] { @is_within(parent, ancestor) }
}

// Whether every path from `category` up to the top goes through `ancestor`.
pub spec fn Shape.is_only_within(self, category: Int, ancestor: Int) -> Bool {
  decreases max(category, 0)

  claim if result { ancestor <= category }

  if category == ancestor { return true }
  top < category < @parents.size
    and every parent in @parents[category] { @is_only_within(parent, ancestor) }
}

// The same two questions, for something that's filed under `parents`.
pub spec fn Shape.is_under(self, parents: [Size], ancestor: Int) -> Bool {
  any parent in parents { @is_within(parent, ancestor) }
}

pub spec fn Shape.is_only_under(self, parents: [Size], ancestor: Int) -> Bool {
  every parent in parents { @is_only_within(parent, ancestor) }
}

pub spec fn Shape.is_child(self, category: Int, parent: Size) -> Bool {
  0 <= category < @parents.size and @parents[category].has(parent)
}

// Whether some path of at most this many links leads from the top to a category.
pub spec fn Shape.is_reached_in(self, category: Int, links: Int) -> Bool {
  decreases max(category, 0)

  claim if result { links >= 0 }

  if category == top { return links >= 0 }
  top < category < @parents.size
    and any parent in @parents[category] { @is_reached_in(parent, links - 1) }
}

// How often something that's filed under `parents` is counted, when a category's own items and its
// children's totals are added up.
pub spec fn Shape.times_counted(self, parents: [Size], category: Size) -> Int {
  Int(parents.has(category)) + range_list(0, @parents.size)
    .count(child => @is_child(child, category) and @is_under(parents, child))
}

pub spec fn are_distinct(categories: [Size]) -> Bool {
  every j in 0..categories.size {
    every i in 0..j { categories[i] != categories[j] }
  }
}

// The items under a category, each taken once from the list of items.
pub spec fn Shape.total_of(self, items: [FiledItem], category: Int) -> Int {
  items.sum(item => if @is_under(item.categories, category) { item.amount } else { 0 })
}

// The items that can't be reached from the top without going through a category.
pub spec fn Shape.exclusive_of(self, items: [FiledItem], category: Int) -> Int {
  items.sum(item => if @is_only_under(item.categories, category) { item.amount } else { 0 })
}

// The items that are filed directly under a category.
pub spec fn own_of(items: [FiledItem], category: Size) -> Int {
  items.sum(item => if item.categories.has(category) { item.amount } else { 0 })
}

// The sum of the totals of a category's children, among the first `limit` categories.
pub spec fn Shape.children_of(self, category: Size, limit: Int) -> Int {
  if limit <= 0 or limit > @parents.size { return 0 }
  @children_of(category, limit - 1)
    + if @parents[limit - 1].has(category) { @total_of(@items, limit - 1) } else { 0 }
}
