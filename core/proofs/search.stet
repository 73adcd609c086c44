// Why a search finds just the categories that are under the one that's being explained.

import ../hierarchy { Hierarchy }
import ../shape { Shape, are_distinct }

// Whether `within` has the category and each one that's under it, once, and nothing else.
pub spec fn are_all_within(shape: Shape, within: [Size], category: Size) -> Bool {
  are_distinct(within)
    and (every each in within { each < shape.parents.size })
    and every each in 0..shape.parents.size { within.has(each) == shape.is_within(each, category) }
}

pub proof fn search_is_exact(hierarchy: Hierarchy, found: [Size], category: Size) {
  require are_distinct(found),
    found.has(category),
    every each in found { each < hierarchy.children.size }
  require every each in found {
    every child in hierarchy.children[each] { found.has(child) }
  }

  require every at, each in found {
    each == category or any earlier in 0..at { hierarchy.children[found[earlier]].has(each) }
  }

  claim are_all_within(hierarchy.shape, found, category)

  prove every at in 0..found.size { hierarchy.shape.is_within(found[at], category) }
}
