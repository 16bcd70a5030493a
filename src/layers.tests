// These hold the images against the laws that they have to obey, and not against other images.
import ./soil { Lower }

// The boundary is 2 m down.
fn layered(ratio: F64) -> Layers {
  Layers.of(Soil { resistivity: 1.0, lower: Lower { depth: 2000, resistivity: ratio } })
    else panic("the layers are equal")
}

// 4π times the voltage that 1 A at one depth raises at another, `across` metres to the side.
fn Layers.voltage(self, source: F64, across: F64, depth: F64) -> F64 {
  @between(source, depth).sum(depth, image => 1.0 / across.hypot(image - source))
}

const ratios = [0.01, 0.1, 0.9, 1.5, 10.0, 100.0]
const source_depths = [0.0, 0.5, 1.9, 2.0, 2.1, 7.0]
const distances = [0.05, 1.0, 4.0, 15.0, 200.0]

test "soil that's the same at every depth has no layers" {
  expect Layers.of(Soil { resistivity: 50.0 }) is none
  expect Layers.of(Soil { resistivity: 50.0, lower: Lower { depth: 500, resistivity: 50.0 } })
    is none
}

test "the voltage is the same on both sides of the boundary" {
  (layers, source) = (layered(each(ratios)), each(source_depths))
  for across in distances {
    above = layers.voltage(source, across, 2.0 - 1e-9)
    expect (above / layers.voltage(source, across, 2.0)).is_near(1.0, 5e-4)
  }
}

test "the current that reaches the boundary goes on through it" {
  (ratio, source, gap) = (each(ratios), each(0.0, 0.5, 1.5, 2.5, 4.0), 1e-7)
  layers = layered(ratio)
  for across in [0.0, 1.0, 4.0] {
    [a, b, c, d] = [-2.0, -1.0, 1.0, 2.0].map(k => layers.voltage(source, across, 2.0 + k * gap))
      else panic("there are 4")

    // The little that enters the best insulator is the difference of far larger terms.
    expect ((d - c) / ratio / (b - a)).is_near(1.0, if ratio == 100.0 { 5e-2 } else { 5e-3 })
  }
}

test "no current leaves through the surface, and its own images give the same voltage" {
  (layers, source) = (layered(each(ratios)), each(source_depths))
  for across in distances {
    volts = layers.voltage(source, across, 0.0)
    expect (layers.voltage(source, across, 1e-6) / volts).is_near(1.0, 1e-9)

    on_surface = layers.at_surface(source).sum(0.0, image => 1.0 / across.hypot(image - source))
    expect (on_surface / volts).is_near(1.0, 5e-4)
  }
}

test "a source and the place that feels it can be swapped" {
  layers = layered(each(ratios))
  for a in source_depths {
    for b in source_depths {
      expect (layers.voltage(a, 3.0, b) / layers.voltage(b, 3.0, a)).is_near(1.0, 1e-9)
    }
  }
}

test "close to a source only its own layer shows, and far away only the lower one" {
  ratio = each(ratios)
  layers = layered(ratio)
  expect (layers.voltage(1.0, 1e-6, 1.0) * 1e-6).is_near(1.0, 1e-4)
  expect (layers.voltage(3.0, 1e-6, 3.0) * 1e-6 / ratio).is_near(1.0, 1e-4)
  for source in source_depths {
    expect (layers.voltage(source, 1e6, each(0.0, 5.0)) * 1e6 / (2.0 * ratio)).is_near(1.0, 1e-4)
  }
}

test "only the sharp images come nearer to a source than the top layer is thick" {
  layers = layered(each(ratios))
  for source in source_depths {
    for depth in source_depths {
      smooth = layers.between(source, depth).smooth()
      expect smooth.sum(depth, image => if (image - source).abs() < 2.0 { 1.0 } else { 0.0 }) == 0.0
    }
  }
}
