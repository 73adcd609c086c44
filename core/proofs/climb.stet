// Why a climb finds the right categories. The frontier may still hold copies of the category that
// was passed last, and those stand for no paths.

part of climb

// What has been passed is below the frontier, and was passed from the bottom up.
spec fn is_in_order(shape: Shape, passed: [Size], frontier: [Size], highest: Int) -> Bool {
  (any each in frontier { each == highest })
    and (every each in frontier { highest <= each < shape.parents.size })
    and (every done in passed { highest < done < shape.parents.size })
    and (every done in passed {
      every each in frontier { each <= done }
    })
    and every j in 0..passed.size {
      every i in 0..j { passed[i] > passed[j] }
    }
}

spec fn climb_can_reach(shape: Shape, passed: [Size], frontier: [Size], ancestor: Size) -> Bool {
  passed.has(ancestor)
    or any each in frontier { not passed.has(each) and shape.is_within(each, ancestor) }
}

spec fn climb_must_reach(shape: Shape, passed: [Size], frontier: [Size], ancestor: Size) -> Bool {
  every each in frontier { passed.has(each) or shape.is_only_within(each, ancestor) }
}

// The paths from `starts` can reach, and must reach, the same categories as the climb from here.
spec fn has_same_paths(shape: Shape, starts: [Size], passed: [Size], frontier: [Size]) -> Bool {
  opaque

  every ancestor in 0..shape.parents.size {
    shape.is_under(starts, ancestor) == climb_can_reach(shape, passed, frontier, ancestor)
      and shape.is_only_under(starts, ancestor)
        == climb_must_reach(shape, passed, frontier, ancestor)
  }
}

proof fn skip_repeat(
  shape: Shape,
  starts: [Size],
  passed: [Size],
  before: [Size],
  after: [Size],
  category: Size,
) {
  require has_same_paths(shape, starts, passed, before), passed.has(category)
  require every each in before { each == category or after.has(each) }
  require every each in after { before.has(each) }
  claim has_same_paths(shape, starts, passed, after)
}

// Whether `after` is `before` with the parents of `category` in its place, while another path is
// waiting higher up.
spec fn is_step(
  shape: Shape,
  passed: [Size],
  before: [Size],
  after: [Size],
  category: Size,
) -> Bool {
  0 < category < shape.parents.size
    and before.has(category)
    and (any other in before { other < category })
    and (every done in passed { category < done })
    and (every each in before { each == category or after.has(each) })
    and (every each in shape.parents[category] { each < category and after.has(each) })
    and every each in after { before.has(each) or shape.parents[category].has(each) }
}

proof fn pass_one(
  shape: Shape,
  starts: [Size],
  passed: [Size],
  before: [Size],
  after: [Size],
  category: Size,
) {
  require has_same_paths(shape, starts, passed, before)
  require is_step(shape, passed, before, after, category)
  claim has_same_paths(shape, starts, passed + [category], after)

  prove every ancestor in 0..shape.parents.size {
    climb_can_reach(shape, passed, before, ancestor)
      == climb_can_reach(shape, passed + [category], after, ancestor)
  }

  // The category that's passed can be avoided, by the path that's waiting higher up.
  prove every ancestor in 0..shape.parents.size {
    climb_must_reach(shape, passed, before, ancestor)
      == climb_must_reach(shape, passed + [category], after, ancestor)
  }
}

proof fn paths_meet(shape: Shape, starts: [Size], passed: [Size], frontier: [Size], meeting: Size) {
  require has_same_paths(shape, starts, passed, frontier), not passed.has(meeting)
  require frontier.has(meeting), every each in frontier { each == meeting }
  claim every ancestor in 0..shape.parents.size {
    shape.is_under(starts, ancestor) == (passed.has(ancestor) or shape.is_within(meeting, ancestor))
  }

  claim every ancestor in 0..shape.parents.size {
    shape.is_only_under(starts, ancestor) == shape.is_only_within(meeting, ancestor)
  }
}
