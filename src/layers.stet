// How two layers of soil change the voltage that a current raises. It's the same as in endless soil
// of the top layer's kind, summed over images of the place that feels it, which lie straight above
// and below that place. Voltages are for a top layer of 1 Ω·m.
import ./ladder { Rung }
import ./plan { metres }
import ./soil { Soil }

const rung_count = 8

// A place at some depth has an image at `sign` times that depth, plus `shift`.
data Image { sign: F64, shift: F64, weight: F64, trips: F64 = 0.0 }

// Images are worked on this many at a time, in the processor's vectors.
const lanes = 4

data Batch { signs: [F64; lanes], shifts: [F64; lanes], weights: [F64; lanes] }

// The first batch has every image that can come nearer to a source than the top layer is thick.
// Those are the place itself, and its reflections in the surface and in the boundary.
pub type Images { batches: [Batch] }

pub inline fn Images.sharp(self) -> Images { Images { batches: @batches[..1] } }

pub inline fn Images.smooth(self) -> Images { Images { batches: @batches[1..] } }

// The images of a place up to the last batch with one that's near, and then the rest.
pub inline fn Images.split(self, depth: F64, is_near: fn(F64) -> Bool) -> (Images, Images) {
  near = @batches.find_last_where(batch => {
    [0, 1, 2, 3].any(k => is_near(batch.signs[k] * depth + batch.shifts[k]))
  })

  count = near.map(last => last + 1) else 0
  (Images { batches: @batches[..count] }, Images { batches: @batches[count..] })
}

// The ladders' first rungs come first, in the order that they're given.
fn batched(take images: List<Image>) -> List<Batch> {
  images.sort_by(image => image.trips)
  images.grow_to(images.size.round_up(lanes), Image { ..images[images.size - 1], weight: 0.0 })
  images.chunks(lanes).map(some_images => {
    var batch = Batch { signs: [0.0; lanes], shifts: [0.0; lanes], weights: [0.0; lanes] }
    for k, image in some_images {
      batch.signs[k] = image.sign
      batch.shifts[k] = image.shift
      batch.weights[k] = image.weight
    }

    batch
  })
}

// The weighted sum of `felt_at` over the depths of a place's images. None of them is nearer to the
// source than the place itself.
pub inline fn Images.sum(self, depth: F64, felt_at: fn(F64) -> F64) -> F64 {
  var totals = [0.0; lanes]
  for batch in @batches {
    for k in 0..lanes {
      totals[k] += batch.weights[k] * felt_at(batch.signs[k] * depth + batch.shifts[k])
    }
  }

  (totals[0] + totals[2]) + (totals[1] + totals[3])
}

// The images that stand for a source in one layer, for each kind of place.
data Views { upper: List<Batch>, lower: List<Batch>, surface: List<Batch> }

pub type Layers {
  pub readonly boundary: F64,  // its depth, in metres
  pub readonly reflection: F64,
  from_upper: Views,
  from_lower: Views,
}

// Returns none if the soil is the same at every depth.
pub fn Layers.of(soil: Soil) -> Layers? {
  lower = try soil.lower
  if lower.resistivity == soil.resistivity { return none }

  (boundary, ratio) = (metres(lower.depth), lower.resistivity / soil.resistivity)
  (trip, back) = (2.0 * boundary, ladder.reflection_for(ratio))
  (rungs, through) = (ladder.rungs(back, rung_count), 1.0 + back)
  from_upper = Views {
    upper: batched(
      [Image { sign: 1.0, shift: 0.0, weight: 1.0 }]
        + along(rungs, -1.0, 0.0, -trip, 1.0)
        + along(rungs, -1.0, trip, trip, back)
        + along(rungs, 1.0, trip, trip, back)
        + along(rungs, 1.0, -trip, -trip, back)
    ),
    lower: batched(along(rungs, 1.0, 0.0, trip, through) + along(rungs, -1.0, 0.0, -trip, through)),
    surface: batched(
      along(rungs, 1.0, 0.0, -trip, 2.0) + along(rungs, 1.0, trip, trip, 2.0 * back)
    ),
  }

  from_lower = Views {
    upper: batched(
      along(rungs, 1.0, 0.0, -trip, through) + along(rungs, -1.0, 0.0, -trip, through)
    ),
    lower: batched(
      [
        Image { sign: 1.0, shift: 0.0, weight: ratio },
        Image { sign: -1.0, shift: trip, weight: -back * ratio },
      ] + along(rungs, -1.0, 0.0, -trip, through * through)
    ),
    surface: batched(along(rungs, 1.0, 0.0, -trip, 2.0 * through)),
  }

  Layers { boundary, reflection: back, from_upper, from_lower }
}

// A ladder of images that begins at the shift `first`, and moves by `trip` for each round trip.
fn along(rungs: [Rung], sign: F64, first: F64, trip: F64, weight: F64) -> List<Image> {
  rungs.map(rung => Image {
    sign,
    shift: first + rung.trips * trip,
    weight: weight * rung.weight,
    trips: rung.trips,
  })
}

// On the boundary itself, either layer's images give the same voltage.
inline fn Layers.views_of(self, source_depth: F64) -> read Views {
  if source_depth < @boundary { @from_upper } else { @from_lower }
}

pub inline fn Layers.between(self, source_depth: F64, place_depth: F64) -> Images {
  views = @views_of(source_depth)
  Images { batches: if place_depth < @boundary { views.upper } else { views.lower } }
}

// On the surface the images fall together in pairs, so there are half as many.
pub inline fn Layers.at_surface(self, source_depth: F64) -> Images {
  Images { batches: @views_of(source_depth).surface }
}

// Whichever of those two suits the place.
pub inline fn Layers.seen_at(self, source_depth: F64, place_depth: F64) -> Images {
  if place_depth == 0.0 { @at_surface(source_depth) } else { @between(source_depth, place_depth) }
}
