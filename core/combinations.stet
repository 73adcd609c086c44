// Works out just which of some chosen categories each item is under. A combination is a set of
// positions in the chosen list, with a bit for each, so a link costs one step for every 64 of them.

part proofs/combinations

import bitset { BitSet }
import ./shape { Shape }
import ./under { amount_at, are_categories, is_item_under, is_under_any, numbers_where }

// The items that are under the chosen categories at these positions, and under no other chosen one.
pub data Group { positions: List<Size>, items: List<Size>, amount: i128 }

// Splits the items that are under any chosen category, by which of those they're under. The groups
// are in the order of their first items.
pub fn groups_of(shape: Shape, chosen: [Size]) -> List<Group> {
  proved require are_categories(shape, chosen)
  claim never panics
  claim terminates
  claim are_groups(result, shape, chosen, shape.items.size)

  above = chosen_above(shape, chosen)
  var groups = List<Group>(), places = Map<List<u64>, Size>()
  for number, item in shape.items {
    invariant are_places(places, groups)
    invariant are_groups(groups, shape, chosen, number)
    invariant every group in groups { group.amount.abs() <= number << 63 }

    combination = union_of(above, item.categories)
    prove is_combination_of(combination, shape, chosen, number)
    if combination.is_empty() {
      proof skip_item(groups, shape, chosen, number)
      continue
    }

    spec before = groups
    place = find_or_add_group(combination, edit places, edit groups)
    groups[place].items.push(number)
    groups[place].amount += item.amount
    proof add_item(before, groups, place, combination, shape, chosen, number)
  }

  groups
}

// Returns the place of a combination's group, and adds an empty one if it's new.
fn find_or_add_group(
  combination: BitSet,
  edit places: Map<List<u64>, Size>,
  edit groups: List<Group>,
) -> Size {
  proved require are_places(places, groups)
  claim are_places(places, groups)
  claim result < groups.size and is_list_of(groups[result].positions, combination)
  claim if result < old groups.size {
    groups == old groups
  } else {
    groups == old groups + [Group { positions: groups[result].positions, items: [], amount: 0 }]
      and every group in old groups { group.positions != groups[result].positions }
  }

  if places.get(combination.key()) is some(place) { return place }

  positions = combination.list()
  proof key_stands_for(combination, positions)
  places[combination.key()] = groups.size
  groups.push(Group { positions, items: [], amount: 0 })
  groups.size - 1
}

// Says of each item whether it's under every chosen category.
pub fn under_all(shape: Shape, chosen: [Size]) -> List<Bool> {
  proved require are_categories(shape, chosen)
  claim result.size == shape.items.size
  claim every number, mark in result {
    mark == every category in chosen { is_item_under(shape, number, category) }
  }

  above = chosen_above(shape, chosen)
  all_chosen = BitSet.new().complement(chosen.size)
  shape.items.map(item => union_of(above, item.categories).has_all(all_chosen))
}

// Returns the combination that's at or above each category.
fn chosen_above(shape: Shape, chosen: [Size]) -> List<BitSet> {
  proved require are_categories(shape, chosen)
  claim are_above(result, shape, chosen)

  var above = List.filled(shape.parents.size, BitSet.new())
  for position, category in chosen { above[category].add(position) }
  for category, parents in shape.parents {
    invariant every each, set in above {
      every position: Int {
        set.has(position)
          == (0 <= position < chosen.size
            and if each < category {
              shape.is_within(each, chosen[position])
            } else {
              each == chosen[position]
            })
      }
    }

    inherited = union_of(above, parents)
    above[category].add_all(inherited)
  }

  above
}

fn union_of(above: [BitSet], categories: [Size]) -> BitSet {
  proved require every category in categories { category < above.size }
  claim never panics
  claim terminates
  claim every position: Int {
    result.has(position) == any category in categories { above[category].has(position) }
  }

  var union = BitSet.new()
  for category in categories { union.add_all(above[category]) }

  union
}

// The claims are written in terms of these definitions, which are never compiled.

// Whether these are the groups of the first `count` items.
pub spec fn are_groups(groups: [Group], shape: Shape, chosen: [Size], count: Int) -> Bool {
  (every group in groups { is_group(group, shape, chosen, count) })
    and groups.all_distinct(group => group.positions)
    and (every j in 0..groups.size {
      every i in 0..j { first_item(groups[i]) < first_item(groups[j]) }
    })
    and every item in 0..count {
      positions_over(shape, chosen, item).is_empty()
        or any group in groups { group.positions == positions_over(shape, chosen, item) }
    }
}

pub spec fn is_group(group: Group, shape: Shape, chosen: [Size], count: Int) -> Bool {
  not group.positions.is_empty()
    and not group.items.is_empty()
    and group.items
      == numbers_where(count, item => positions_over(shape, chosen, item) == group.positions)
    and group.amount == group.items.sum(item => amount_at(shape, item))
}

pub spec fn first_item(group: Group) -> Int { group.items.first() else 0 }

// The positions of the chosen categories that an item is under.
pub spec fn positions_over(shape: Shape, chosen: [Size], item: Int) -> List<Int> {
  opaque

  claim every at in 1..result.size { result[at - 1] < result[at] }
  claim every position: Int {
    result.has(position) == is_over(shape, chosen, item, position)
  }

  numbers_where(chosen.size, position => is_over(shape, chosen, item, position))
}

pub spec fn is_over(shape: Shape, chosen: [Size], item: Int, position: Int) -> Bool {
  0 <= position < chosen.size and is_item_under(shape, item, chosen[position])
}
