// Why looking a combination up by its bits puts each item in the right group.

part of combinations

spec fn are_above(above: [BitSet], shape: Shape, chosen: [Size]) -> Bool {
  above.size == shape.parents.size and every category, set in above {
    every position: Int {
      set.has(position)
        == (0 <= position < chosen.size and shape.is_within(category, chosen[position]))
    }
  }
}

spec fn is_combination_of(set: BitSet, shape: Shape, chosen: [Size], item: Int) -> Bool {
  every position: Int { set.has(position) == is_over(shape, chosen, item, position) }
}

// Whether these are the set's numbers, in rising order.
spec fn is_list_of(positions: [Int], set: BitSet) -> Bool {
  opaque

  (every at in 1..positions.size { positions[at - 1] < positions[at] })
    and every position: Int { positions.has(position) == set.has(position) }
}

// Whether the sets that have this key are just those that have these numbers.
spec fn is_key_of(key: [u64], positions: [Int]) -> Bool {
  every set: BitSet { (set.key() == key) == is_list_of(positions, set) }
}

// Whether the map leads from each group's key to that group, and has nothing else.
spec fn are_places(places: Map<List<u64>, Size>, groups: [Group]) -> Bool {
  places.size == groups.size and every at, entry in places.entry_list() {
    entry.value == at and is_key_of(entry.key, groups[at].positions)
  }
}

proof fn key_stands_for(set: BitSet, positions: [Int]) {
  require is_list_of(positions, set)
  claim is_key_of(set.key(), positions)

  prove every other: BitSet {
    if is_list_of(positions, other) { other.key() == set.key() }
  } by {
    same_numbers_same_key(other, set)
  }
}

proof fn same_numbers_same_key(a: BitSet, b: BitSet) {
  require every number: Int { a.has(number) == b.has(number) }
  claim a.key() == b.key()

  prove every at in 0..max(a.key().size, b.key().size) { word(a, at) == word(b, at) } by {
    same_word(a, b, at)
  }
}

spec fn word(set: BitSet, at: Int) -> u64 { set.key().get(at) else 0 }

proof fn same_word(a: BitSet, b: BitSet, at: Size) {
  require at < 1 << 48, every number: Int { a.has(number) == b.has(number) }
  claim word(a, at) == word(b, at)

  prove every bit in 0..64 { ((word(a, at) >> bit) & 1) == ((word(b, at) >> bit) & 1) }
}

proof fn one_list(a: [Int], b: [Int], set: BitSet) {
  require is_list_of(a, set), is_list_of(b, set)
  claim a == b

  same_members_sorted(a, b, (x, y) => x < y)
}

proof fn skip_item(groups: [Group], shape: Shape, chosen: [Size], item: Size) {
  require are_groups(groups, shape, chosen, item), positions_over(shape, chosen, item).is_empty()
  claim are_groups(groups, shape, chosen, item + 1)
}

// Whether `after` is `before` with the item in the group at `place`, which may be a new one.
spec fn has_joined(before: [Group], after: [Group], place: Int, item: Size, amount: Int) -> Bool {
  0 <= place <= before.size
    and after.size == max(before.size, place + 1)
    and (every at, group in before { at == place or after[at] == group })
    and if place < before.size {
      after[place].positions == before[place].positions
        and after[place].items == before[place].items + [item]
        and after[place].amount == before[place].amount + amount
    } else {
      (every group in before { group.positions != after[place].positions })
        and after[place].items == [item]
        and after[place].amount == amount
    }
}

proof fn add_item(
  before: [Group],
  after: [Group],
  place: Size,
  set: BitSet,
  shape: Shape,
  chosen: [Size],
  item: Size,
) {
  require are_groups(before, shape, chosen, item), is_combination_of(set, shape, chosen, item)
  require has_joined(before, after, place, item, amount_at(shape, item)),
    is_list_of(after[place].positions, set)
  require not positions_over(shape, chosen, item).is_empty()
  claim are_groups(after, shape, chosen, item + 1)

  one_list(after[place].positions, positions_over(shape, chosen, item), set)
  if place == before.size {
    filter_none(
      range_list(0, item),
      each => positions_over(shape, chosen, each) == after[place].positions,
    )
  }

  prove is_group(after[place], shape, chosen, item + 1)
  prove every at, group in before {
    if at != place { is_group(group, shape, chosen, item + 1) }
  }

  prove every at, group in before { after[at].positions == group.positions }
  prove every at, group in before {
    first_item(after[at]) == first_item(group) and first_item(group) < item
  }
}
