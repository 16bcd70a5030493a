type Metres = Int where -60 <= it <= 60
type Middles = List<(Metres, Metres)> where it.size > 0

fn segment_at(index: Size, x: F64, y: F64) -> Cluster {
  Cluster.around([vec3(x - 1.0, y, 0.5), vec3(x + 1.0, y, 0.5)], 3 * index, 3 * index + 3)
}

test "a segment feels every element just once, and its own one by one" (middles: Middles) {
  segments = List.filled_by(middles.size, k => segment_at(k, F64(middles[k].0), F64(middles[k].1)))
  clusters = joined_up(segments)
  for index, segment in segments {
    around = segment.surroundings(clusters)
    var felt = List.filled(3 * segments.size, 0)
    for other in around.near + around.far {
      for k in clusters[other].start..clusters[other].end { felt[k] += 1 }
    }

    expect felt.all(count => count == 1) and around.near.has(index) and around.near.is_sorted()
  }
}

test "beside a long pipeline, only a few dozen clusters are felt" {
  clusters = joined_up(List.filled_by(2000, k => segment_at(k, 2.0 * F64(k), 0.0)))
  expect clusters[700].surroundings(clusters).far.size < 60
}
