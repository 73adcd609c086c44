// A hierarchy with numbers in place of its names, which is all that the arithmetic needs.

// Category 0 stands for the whole hierarchy. It's the parent of each category that was given none,
// and holds each item that was filed nowhere.
pub const top = 0

pub data FiledItem { amount: Int, categories: List<Size> }

// A parent has a lower number than its children, so there can't be a loop.
pub data Shape { parents: List<List<Size>>, items: List<FiledItem> }
  where parents.size > top and parents[top].is_empty(),
    every category in 1..parents.size { are_some_before(parents[category], category) },
    every item in items { are_some_before(item.categories, parents.size) }

// Whether there's at least one category, and all have numbers less than `limit`.
pub fn are_some_before(categories: [Size], limit: Int) -> Bool {
  not categories.is_empty() and categories.all(category => category < limit)
}
