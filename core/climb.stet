// Follows the paths upward from something that has several parents, until they meet again.

import ./shape { Shape }

// Every path to the top goes through `meeting`, which is the lowest category where that's so.
// `passed` has each category that some path goes through before it gets there, once.
pub data Climb { passed: List<Size>, meeting: Size }

// Always moves on from the category with the greatest number. All the paths into that category have
// arrived by then, so it's only passed once, and the paths have met when there's no other left.
pub fn climb(shape: Shape, starts: [Size]) -> Climb {
  require not starts.is_empty()

  var frontier = Heap<Size>(), highest = starts[0], passed = List<Size>()
  for start in starts {
    frontier.push(start, is_lower)
    highest = min(highest, start)
  }

  while frontier.pop(is_lower) is some(category) and category != highest {
    if passed.last() == category { continue }
    passed.push(category)
    for parent in shape.parents[category] {
      frontier.push(parent, is_lower)
      highest = min(highest, parent)
    }
  }

  Climb { passed, meeting: highest }
}

// Whether `a` is lower in the hierarchy, where the top has the least number.
fn is_lower(a: Size, b: Size) -> Bool { a > b }
