// Elements that lie together, which from far enough away are felt by their moments alone. Each
// segment's elements are a cluster, and so are two clusters that follow one another. So however
// long a pipeline is, only a few dozen are felt at any one place.
import vectors { vec3 }
import ./layers { Layers }
import ./line { Position }
import ./moments { Moments, far_radii }

// Its elements are from `start` to `end` in a list of them all, and within `radius` of `middle`.
pub data Cluster {
  start: Size,
  end: Size,
  middle: Position,
  radius: F64,
  halves: (Size, Size)? = none,  // the clusters that it's made of, unless it's one segment's
}

// A cluster of several segments may be lopsided, and has more current for its error to be a share
// of.
const far_radii_if_joined = 5.0

pub fn Cluster.around(corners: [Position], start: Size, end: Size) -> Cluster {
  var low = corners[0], high = corners[0]
  for corner in corners {
    low = vec3(min(low.x, corner.x), min(low.y, corner.y), min(low.z, corner.z))
    high = vec3(max(high.x, corner.x), max(high.y, corner.y), max(high.z, corner.z))
  }

  middle = low.mix(high, 0.5)
  radius = corners.map(corner => (corner - middle).length()).max() else panic("it has corners")
  Cluster { start, end, middle, radius }
}

// Adds the clusters that join those of the segments. The last one has every element.
pub fn joined_up(take clusters: List<Cluster>) -> List<Cluster> {
  _ = join(edit clusters, 0, clusters.size)
  clusters
}

fn join(edit clusters: List<Cluster>, first: Size, end: Size) -> Size {
  if end - first == 1 { return first }

  half = (first + end) / 2
  halves = (join(edit clusters, first, half), join(edit clusters, half, end))
  segments = clusters[first..end]
  middle = Cluster.around(segments.map(each => each.middle), 0, 0).middle
  reaches = segments.map(each => (each.middle - middle).length() + each.radius)
  radius = reaches.max() else panic("it has segments")
  clusters.push(Cluster {
    start: segments[0].start,
    end: segments[end - first - 1].end,
    middle,
    radius,
    halves,
  })

  clusters.size - 1
}

// Each element is in just one of these. `near` has the segments that are too close to be felt by
// their moments, in order.
pub data Surroundings { near: List<Size> = [], far: List<Size> = [] }

pub fn Cluster.surroundings(self, clusters: [Cluster]) -> Surroundings {
  var found = Surroundings {}, left: List<Size> = [clusters.size - 1]
  while left.pop() is some(index) {
    other = clusters[index]
    radii = if other.halves is none { far_radii } else { far_radii_if_joined }
    if (other.middle - @middle).length() >= radii * other.radius + @radius {
      found.far.push(index)
    } else if other.halves is some((first, second)) {
      left.extend([second, first])
    } else {
      found.near.push(index)
    }
  }

  found
}

// Its moments, for each layer that it has elements in. `units` are those of every element, for 1 A.
pub fn Cluster.moments(self, units: [Moments], currents: [F64], layers: Layers?) -> List<Moments> {
  // Each layer's centre has to be in that layer, since it decides which images are seen.
  boundary = layers?.boundary else F64.infinity()
  var upper = Moments { centre: Position { ..@middle, z: min(@middle.z, boundary - 1e-6) } }
  var lower = Moments { centre: Position { ..@middle, z: max(@middle.z, boundary) } }
  var in_upper = 0
  for k in @start..@end {
    if units[k].centre.z < boundary {
      upper.add(units[k], currents[k])
      in_upper += 1
    } else {
      lower.add(units[k], currents[k])
    }
  }

  if in_upper == 0 { [lower] } else if in_upper == @end - @start { [upper] } else { [upper, lower] }
}
