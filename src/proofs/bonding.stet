part of bonding

// Each one that's joined touches an earlier one.
spec fn is_chain(conductors: [Conductor], joined: [Size]) -> Bool {
  every k in 1..joined.size {
    any j in 0..k { conductors[joined[j]].touches(conductors[joined[k]]) }
  }
}

// Of the first `count` conductors, all that touch the one at `index` are joined.
spec fn has_neighbours(conductors: [Conductor], joined: [Size], index: Size, count: Size) -> Bool {
  every other in 0..count {
    if conductors[index].touches(conductors[other]) { joined.has(other) }
  }
}

// What `joined_to` claims of its result.
spec fn is_joined_set(conductors: [Conductor], start: Size, joined: [Size]) -> Bool {
  conductors.size <= 1 << 48
    and joined.size > 0
    and joined[0] == start
    and (every index in joined { index < conductors.size })
    and (every k in 1..joined.size {
      any j in 0..k { conductors[joined[j]].touches(conductors[joined[k]]) }
    })
    and every index in joined {
      every other in 0..conductors.size {
        if conductors[index].touches(conductors[other]) { joined.has(other) }
      }
    }
}

// Copper that's attached to the grid, and touches no other metal, is bonded and bonds nothing else.
pub proof fn adding_keeps_bonds(drawn: [Conductor], added: [Conductor], feed: Size, found: [Size]) {
  require feed < drawn.size and found.size == drawn.size + added.size <= 1 << 48
  require every index, group in found {
    (group == grid) == joined_to(drawn + added, feed).has(index)
  }

  require are_attached(drawn, joined_to(drawn, feed), added)
  require every index in 0..drawn.size {
    joined_to(drawn, feed).has(index) or every each in added { not each.touches(drawn[index]) }
  }

  claim keeps_bonds(drawn, feed, found)

  (before, after) = (joined_to(drawn, feed), joined_to(drawn + added, feed))
  bonded_stays_bonded(drawn, added, feed, before, after, before.size)
  added_is_bonded(drawn, added, feed, before, after, added.size)
  loose_stays_loose(drawn, added, feed, before, after, after.size)
}

proof fn bonded_stays_bonded(
  drawn: [Conductor],
  added: [Conductor],
  feed: Size,
  before: [Size],
  after: [Size],
  count: Int,
) {
  require is_joined_set(drawn, feed, before), is_joined_set(drawn + added, feed, after)
  require 0 <= count <= before.size

  claim every k in 0..count { after.has(before[k]) }

  if count > 0 {
    bonded_stays_bonded(drawn, added, feed, before, after, count - 1)
  }
}

proof fn added_is_bonded(
  drawn: [Conductor],
  added: [Conductor],
  feed: Size,
  before: [Size],
  after: [Size],
  count: Int,
) {
  require is_joined_set(drawn + added, feed, after), are_attached(drawn, before, added)
  require every index in before { after.has(index) }
  require 0 <= count <= added.size

  claim every index in drawn.size..drawn.size + count { after.has(index) }

  if count > 0 {
    added_is_bonded(drawn, added, feed, before, after, count - 1)
    all = drawn + added
    newest = drawn.size + count - 1

    // The newest touches bonded metal that was drawn, or else an earlier addition.
    prove every j in 0..count - 1 {
      if added[j].touches(added[count - 1]) { after.has(newest) }
    } by {
      prove after.has(drawn.size + j) and identical(all[drawn.size + j], added[j])
    }
  }
}

proof fn loose_stays_loose(
  drawn: [Conductor],
  added: [Conductor],
  feed: Size,
  before: [Size],
  after: [Size],
  count: Int,
) {
  require is_joined_set(drawn, feed, before), is_joined_set(drawn + added, feed, after)
  require every index in 0..drawn.size {
    before.has(index) or every each in added { not each.touches(drawn[index]) }
  }

  require 0 <= count <= after.size

  claim every k in 0..count { after[k] >= drawn.size or before.has(after[k]) }

  if count > 0 {
    loose_stays_loose(drawn, added, feed, before, after, count - 1)
  }
}
