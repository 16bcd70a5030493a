// Finds which conductors are joined to which.
import ./conductor { Conductor }

part proofs/bonding

// Returns the indexes of the conductors that are joined to the one at `start`, beginning with it.
pub fn joined_to(conductors: [Conductor], start: Size) -> List<Size> {
  require start < conductors.size
  claim never panics
  claim terminates
  claim result.size > 0 and result[0] == start
  claim every index in result { index < conductors.size }

  // Each is reached by an unbroken chain of metal, since it touches an earlier one.
  claim every k in 1..result.size {
    any j in 0..k { conductors[result[j]].touches(conductors[result[k]]) }
  }

  // Nothing that touches one of them is left out.
  claim every index in result {
    every other in 0..conductors.size {
      if conductors[index].touches(conductors[other]) { result.has(other) }
    }
  }

  // Both loops keep the list a chain, and the first `done` of it have all their neighbours in it.
  var joined: List<Size> = [start], done = 0
  while done < joined.size {
    invariant is_chain(conductors, joined)
    invariant every k in 0..done {
      has_neighbours(conductors, joined, joined[k], conductors.size)
    }

    decreases conductors.size - done

    proof pigeonhole_in_range(joined, index => index, 0, conductors.size)
    current = joined[done]
    for other, conductor in conductors {
      invariant is_chain(conductors, joined)
      invariant every k in 0..done {
        has_neighbours(conductors, joined, joined[k], conductors.size)
      }

      invariant joined[done] == current and has_neighbours(conductors, joined, current, other)

      proof pigeonhole_in_range(joined, index => index, 0, conductors.size)
      if conductors[current].touches(conductor) and not joined.has(other) { joined.push(other) }
    }

    done += 1
  }

  joined
}

// Each added conductor touches drawn metal that's in `bonded`, or one that was added before it.
pub spec fn are_attached(drawn: [Conductor], bonded: [Size], added: [Conductor]) -> Bool {
  every k in 0..added.size {
    (any index in bonded { index < drawn.size and drawn[index].touches(added[k]) })
      or any j in 0..k { added[j].touches(added[k]) }
  }
}

// The group of the metal that carries the fault current.
pub const grid = 0

// The drawn metal is bonded just where it was before, and all that was added after it is bonded.
pub spec fn keeps_bonds(drawn: [Conductor], feed: Size, found: [Size]) -> Bool {
  feed < drawn.size <= 1 << 48 and every index, group in found {
    (group == grid) == (index >= drawn.size or joined_to(drawn, feed).has(index))
  }
}

// Returns the group of each conductor. The one at `feed` and all that's joined to it are the grid.
// Each other piece of joined metal has a number of its own, from 1.
pub fn groups(conductors: [Conductor], feed: Size) -> List<Size> {
  require feed < conductors.size
  claim result.size == conductors.size
  claim every index in 0..conductors.size {
    (result[index] == grid) == joined_to(conductors, feed).has(index)
  }

  bonded = joined_to(conductors, feed)
  var pieces = List<List<Size>>(), found = List<Size>()
  for index in 0..conductors.size {
    if bonded.has(index) {
      found.push(grid)
    } else if pieces.find_where(piece => piece.has(index)) is some(piece) {
      found.push(piece + 1)
    } else {
      pieces.push(joined_to(conductors, index))
      found.push(pieces.size)
    }
  }

  found
}
