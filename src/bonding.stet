// Finds which conductors are joined to which.
import ./conductor { Conductor }

// Returns the indexes of the conductors that are joined to the one at `start`, beginning with it.
pub fn joined_to(conductors: [Conductor], start: Size) -> List<Size> {
  require start < conductors.size
  claim result.size > 0 and result[0] == start
  claim every index in result { index < conductors.size }

  // Each is reached by an unbroken chain of metal, since it touches an earlier one.
  claim every k in 1..result.size {
    any j in 0..k { conductors[result[j]].touches(conductors[result[k]]) }
  }

  // Nothing that touches one of them is left out.
  claim every index in result {
    every other in 0..conductors.size {
      if conductors[index].touches(conductors[other]) { result.has(other) }
    }
  }

  var joined: List<Size> = [start], done = 0
  while done < joined.size {
    current = joined[done]
    for other, conductor in conductors {
      if conductors[current].touches(conductor) and not joined.has(other) { joined.push(other) }
    }

    done += 1
  }

  joined
}

// The group of the metal that carries the fault current.
pub const grid = 0

// Returns the group of each conductor. The one at `feed` and all that's joined to it are the grid.
// Each other piece of joined metal has a number of its own, from 1.
pub fn groups(conductors: [Conductor], feed: Size) -> List<Size> {
  require feed < conductors.size
  claim result.size == conductors.size
  claim every index in 0..conductors.size {
    (result[index] == grid) == joined_to(conductors, feed).has(index)
  }

  bonded = joined_to(conductors, feed)
  var pieces = List<List<Size>>(), found = List<Size>()
  for index in 0..conductors.size {
    if bonded.has(index) {
      found.push(grid)
    } else if pieces.find_where(piece => piece.has(index)) is some(piece) {
      found.push(piece + 1)
    } else {
      pieces.push(joined_to(conductors, index))
      found.push(pieces.size)
    }
  }

  found
}
