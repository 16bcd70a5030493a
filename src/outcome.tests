import ./fixtures { place, wire }
import ./notation
import ./sketch { Sketch }

const roomy = Sketch {
  property: "-9,-9 17,-9 17,17 -9,17",
  lines: "mesh 0,0 8,8 depth 0.5 wires 2 by 2 diameter 10",
}

// Its touches are too high, and it has no room to spread.
const tight = Sketch { ..roomy, touch_limit: 250, property: "0,0 8,0 8,8 0,8" }

test "a design that passes is left alone" {
  outcome = solve(roomy.design(), true)
  expect outcome.finished.passes and outcome.added.is_empty()
}

test "wire mends touches, and steps too" {
  (step_limit, touch_limit) = each((900, 250), (100, 900))
  outcome = solve(Sketch { ..roomy, step_limit, touch_limit }.design(), true)
  expect not outcome.drawn.passes and outcome.finished.passes
}

test "the planner doesn't give up a few volts short" {
  set_time_limit(120s)
  site = Sketch {
    step_limit: 20,
    touch_limit: 80,
    property: "-10,-10 40,-10 40,40 -10,40",
    lines: "mesh 0,0 30,30 depth 0.5 wires 4 by 4 diameter 10",
  }.design()

  expect solve(site, true).finished.passes
}

test "with no room to spread, a design passes only if there are rods" {
  expect not solve(tight.design(), true).finished.passes
  expect solve(tight.plus("stock 12 rods length 6 diameter 16").design(), true).finished.passes
}

test "a design that needs more rods than are in stock fails, and gets no deep wire" {
  outcome = solve(tight.plus("stock 1 rods length 6 diameter 16").design(), true)
  expect not outcome.finished.passes and outcome.added.count(added => added.kind == :rod) <= 1
  expect outcome.added.all(
    added => added.kind == :rod or max(added.from.depth, added.to.depth) <= 1200
  )
}

test "a spur that would only work as a rod isn't added" {
  deep = Sketch {
    ..roomy,
    fault: "200 at 0,0,5",
    touch_limit: 250,
    lines: """
      mesh 0,0 8,8 depth 5 wires 2 by 2 diameter 10
      metal 0,0,5 -3,0,0 -3,8,0 diameter 20
      """,
  }

  outcome = solve(deep.design(), true)
  expect outcome.finished.passes

  // Wire that goes steeply down has to lead to more copper.
  steep = outcome.added.filter(added => (added.to.depth - added.from.depth).abs() > 1200)
  expect steep.all(wire => outcome.added.any(other => other != wire and other.contains(wire.to)))
}

test "rods that are added in one round stand a metre apart" {
  site = Sketch {
    touch_limit: 300,
    property: "0,0 8,0 8,4 0,4",
    lines: """
      mesh 0,0 8,4 depth 0.5 wires 2 by 2 diameter 10
      stock 12 rods length 2.4 diameter 16
      """,
  }.design()

  rods = solve(site, true).added.filter(added => added.kind == :rod)
  tops = rods.map(rod => rod.from.point.spot())
  expect tops.size > 1
  for index, top in tops {
    expect tops[..index].all(other => (other - top).length() >= 1.0)
  }
}

test "copper that makes the worst spot worse is left out, whatever planned it" {
  site = Sketch { ..roomy, step_limit: 100, touch_limit: 9000 }.design()
  var helpful = Additions.new(site), harmful = Additions.new(site)
  expect helpful.add(wire(4, 0, 4, 8))
  expect assess_if_no_worse(assess(site), helpful) is not none

  // The steps beside a wire that comes up to the surface are far steeper.
  expect harmful.add(Conductor { ..wire(0, 0, -9, -9), to: place(-9, -9, 0) })
  expect assess(site, harmful.conductors).severity() > assess(site).severity()
  expect assess_if_no_worse(assess(site), harmful) is none
}

table Stranger | line: Str {
  nobody       | ""
  pipe_beside  | "metal -1,-4,0.5 -1,9,0.5 diameter 100"
  pipe_beneath | "metal 2,-4,0.7 2,3,0.7 diameter 100"
  post         | "metal 2,2,0 2,2,1 diameter 50"
}

// The property is an L around an L of wire, with `room` metres to spare.
test "whatever the site, the rules hold" {
  set_time_limit(120s)
  (room, rods) = each((0, 0), (0, 3), (2, 1))
  (touch, step) = each((20, 20), (300, 900), (900, 200))
  stranger = each(Stranger.all)
  (low, notch, high) = (-room, 3 + room, 6 + room)
  site = Sketch {
    step_limit: step,
    touch_limit: touch,
    property: "{low},{low} {high},{low} {high},{notch} {notch},{notch} {notch},{high} {low},{high}",
    lines: """
      wire 0,0,0.5 6,0,0.5 6,3,0.5 3,3,0.5 3,6,0.5 0,6,0.5 0,0,0.5 diameter 10
      {stranger.line}
      stock {rods} rods length 3 diameter 16
      """,
  }.design()

  outcome = solve(site, true)

  for added in outcome.added {
    for k in 0..=100 {
      at = added.axis().at(F64(k) / 100.0)
      expect min(at.x, at.y) >= F64(low) - 1e-9 and max(at.x, at.y) <= F64(high) + 1e-9
      expect min(at.x, at.y) <= F64(notch) + 1e-9
    }

    // Only a rod from the stock goes deep.
    if added.kind == :rod {
      expect added.length().is_near(3.0, 1e-9) and added.diameter == 16.0
    } else {
      expect added.kind == :wire and max(added.from.depth, added.to.depth) <= 1200
    }
  }

  expect outcome.added.count(added => added.kind == :rod) <= rods
  expect outcome.finished.unbonded() == if stranger == :nobody { [] } else { [6] }
  expect outcome.finished.severity() <= outcome.drawn.severity()
  expect outcome.finished.passes == (outcome.finished.severity() <= 1.0)
}

fn small_yard(soil: Str, touch_limit: Int, more: Str) -> Sketch {
  Sketch {
    ground: "soil {soil}",
    touch_limit,
    property: "0,0 6,0 6,4 0,4",
    lines: """
      yard 0,0 6,0 6,4 0,4
      mesh 0,0 6,4 depth 0.5 wires 2 by 2 diameter 10
      {more}
      """,
  }
}

// In millimetres.
fn rod_lengths(outcome: Outcome) -> List<Int> {
  outcome.added.filter(added => added.kind == :rod).map(rod => rod.to.depth - rod.from.depth)
}

test "a rod is coupled as far as the good soil, and no farther" {
  set_time_limit(120s)
  (boundary, wanted) = each((1, 3000), (4, 6000), (7, 9000))
  drawn =
    small_yard("1000 to {boundary} then 10", 1500, "stock 99 rods length 3 diameter 16 coupled 10")
  outcome = solve(drawn.design(), true)
  expect outcome.finished.passes and rod_lengths(outcome) == [wanted]
}

// The loose pipe lies under one side, where only the shorter rods can clear it.
test "whatever the stock, coupled rods keep to it, and give the same readings when pasted in" {
  set_time_limit(120s)
  (rods, coupled) = each((0, 3), (1, 3), (5, 2), (7, 3), (11, 10))
  drawn = small_yard(each("100", "1000 to 5 then 20"), 100, """
    stock {rods} rods length 2.4 diameter 16 coupled {coupled}
    metal -2,0,5.5 8,0,5.5 diameter 100
    """)
  outcome = solve(drawn.design(), true)

  lengths = rod_lengths(outcome)
  expect lengths.all(length => length % 2400 == 0 and 2400 <= length <= coupled * 2400)
  expect lengths.sum() <= rods * 2400 and lengths.any(length => length > 2400) == (rods > 1)
  expect outcome.finished.unbonded() == [4]

  added = outcome.added.map(added => notation.conductor_text(added)).join("\n")
  pasted = solve(drawn.plus(added).design(), false).finished
  expect pasted.readings == outcome.finished.readings and pasted.passes == outcome.finished.passes
}
