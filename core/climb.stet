// Follows the paths upward from something that has several parents, until they meet again.
// gates.stet says how such a meeting differs from a gate.

part proofs/climb

import ./shape { Shape, are_distinct, are_some_before }

// Every path to the top goes through `meeting`, which is the lowest category where that's so.
// `passed` has each category that some path goes through before it gets there, once.
pub data Climb { passed: List<Size>, meeting: Size }

// Always moves on from the category with the greatest number. All the paths into that category have
// arrived by then, so it's only passed once, and the paths have met when there's no other left.
pub fn climb(shape: Shape, starts: [Size]) -> Climb {
  require are_some_before(starts, shape.parents.size)
  claim terminates

  // The categories above `starts` are those that were passed, and those from the meeting upward.
  claim every category in 0..shape.parents.size {
    shape.is_under(starts, category)
      == (result.passed.has(category) or shape.is_within(result.meeting, category))
  }

  // Only the categories that can't be avoided from the meeting can't be avoided from `starts`.
  claim every category in 0..shape.parents.size {
    shape.is_only_under(starts, category) == shape.is_only_within(result.meeting, category)
  }

  claim every start in starts { result.meeting <= start }
  claim every category in result.passed { result.meeting < category < shape.parents.size }
  claim are_distinct(result.passed)

  var frontier = Heap<Size>(), highest = starts[0], passed = List<Size>()
  add_all(edit frontier, edit highest, starts)

  loop {
    decreases (passed.last() else shape.parents.size, frontier.size)
    invariant is_heap(frontier.items(), is_lower)
    invariant is_in_order(shape, passed, frontier.items(), highest)
    invariant every start in starts { highest <= start }
    invariant has_same_paths(shape, starts, passed, frontier.items())

    spec before = frontier.items()
    category = frontier.pop(is_lower) else panic("the highest category is still in the frontier")
    if category == highest {
      proof paths_meet(shape, starts, passed, before, highest)
      break
    }

    if passed.last() == category {
      proof skip_repeat(shape, starts, passed, before, frontier.items(), category)
      continue
    }

    add_all(edit frontier, edit highest, shape.parents[category])
    proof pass_one(shape, starts, passed, before, frontier.items(), category)
    passed.push(category)
  }

  Climb { passed, meeting: highest }
}

fn add_all(edit frontier: Heap<Size>, edit highest: Size, categories: [Size]) {
  claim if is_heap((old frontier).items(), is_lower) { is_heap(frontier.items(), is_lower) }
  claim every each: Size {
    frontier.items().has(each) == ((old frontier).items().has(each) or categories.has(each))
  }

  claim highest <= old highest and every each in categories { highest <= each }
  claim highest == old highest or categories.has(highest)

  for category in categories {
    frontier.push(category, is_lower)
    highest = min(highest, category)
  }
}

// Whether `a` is lower in the hierarchy, where the top has the least number.
fn is_lower(a: Size, b: Size) -> Bool { a > b }
