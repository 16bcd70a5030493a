// How a design file writes its numbers, places and conductors.
import ./conductor { Conductor, Depth, Diameter, Kind, Place }
import ./design { Coupled, Length, Quantity, Resolution }
import ./plan { Mm, Outline, Point, metres, millimetres }
import ./soil { Lower, Soil, Thickness, least_thickness, may_be_layered, most_thickness }
import ./wenner { Spacing }

pub data Mistake { message: Text }

fn expected(what: Str, word: Str) -> Mistake {
  Mistake { message: "expected {what}, but found \"{word}\"" }
}

pub fn quantity(word: Str) -> Quantity {
  if word.to_float() is some(number) and Quantity.of(number) is some(found) { return found }
  fail expected("a number from 0.001 to 1e9", word)
}

pub fn resolution(word: Str) -> Resolution {
  if word.to_float() is some(number) and Resolution.of(number) is some(found) { return found }
  fail expected("0.01 to 100 metres", word)
}

pub fn spacing(word: Str) -> Spacing {
  if word.to_float() is some(number) and Spacing.of(number) is some(found) { return found }
  fail expected("a spacing of 0.1 to 1000 metres", word)
}

pub fn diameter(word: Str) -> Diameter {
  if word.to_float() is some(number) and Diameter.of(number) is some(found) { return found }
  fail expected("a diameter of 1 to 10000 millimetres", word)
}

pub fn count(word: Str) -> Size {
  if word.to_int() is some(number) and Size.of(number) is some(found) { return found }
  fail expected("a count", word)
}

pub fn coupled(word: Str) -> Coupled {
  if word.to_int() is some(number) and Coupled.of(number) is some(found) { return found }
  fail expected("a whole number from 1 to 10", word)
}

fn distance(word: Str) -> Mm {
  if word.to_float() is some(number) and millimetres(number) is some(found) { return found }
  fail expected("a number of metres, within 10,000 km", word)
}

pub fn length(word: Str) -> Length {
  Length.of(distance(word)) else fail expected("a length above 0", word)
}

pub fn depth(word: Str) -> Depth {
  Depth.of(distance(word)) else fail expected("a depth of 0 or more", word)
}

fn thickness(word: Str) -> Thickness {
  if word.to_float() is some(number)
      and metres(least_thickness) <= number <= metres(most_thickness) {
    return Thickness(distance(word))
  }

  fail expected("a depth of 0.5 to 100 metres", word)
}

pub fn layered_soil(upper: Str, boundary: Str, below: Str) -> Soil {
  resistivity = quantity(upper)
  lower = Lower { depth: thickness(boundary), resistivity: quantity(below) }
  if not may_be_layered(resistivity, lower.resistivity) {
    fail Mistake { message: "neither resistivity may be over 100 times the other" }
  }

  Soil { resistivity, lower }
}

pub fn point(word: Str) -> Point {
  [x, y] = word.split(',').list() else fail expected("X,Y", word)
  Point { x: distance(x), y: distance(y) }
}

pub fn place(word: Str) -> Place {
  [x, y, down] = word.split(',').list() else fail expected("X,Y,DEPTH", word)
  Place { point: Point { x: distance(x), y: distance(y) }, depth: depth(down) }
}

// The first corner may be repeated at the end.
pub fn outline(words: [Str]) -> Outline {
  var corners = words.map(word => point(word))
  if corners.size > 1 and corners.first() == corners.last() { _ = corners.pop() }

  found = Outline { corners }
  if not found.is_simple() {
    fail Mistake { message: "an outline has to enclose an area, and can't touch or cross itself" }
  }

  found
}

pub fn conductor(kind: Kind, from: Place, to: Place, diameter: Diameter) -> Conductor {
  found = Conductor { kind, from, to, diameter }
  if found.length() <= 2.0 * found.radius() {
    fail Mistake { message: "a conductor has to be longer than its diameter" }
  }

  found
}

pub fn rod(top: Place, length: Length, diameter: Diameter) -> Conductor {
  bottom = Depth.of(top.depth + length) else fail Mistake { message: "the rod goes too deep" }
  conductor(:rod, top, Place { point: top.point, depth: bottom }, diameter)
}

pub fn point_text(point: Point) -> Text { "{metres(point.x)},{metres(point.y)}" }

pub fn place_text(place: Place) -> Text { "{point_text(place.point)},{metres(place.depth)}" }

// The line of a design file that gives just this soil.
pub fn soil_text(soil: Soil) -> Text {
  lower = soil.lower else return "soil {soil.resistivity}"
  "soil {soil.resistivity} to {metres(lower.depth)} then {lower.resistivity}"
}

// The line of a design file that draws this conductor.
pub fn conductor_text(conductor: Conductor) -> Text {
  extent = match conductor.kind {
    :rod => "length {metres(conductor.to.depth - conductor.from.depth)}"
    :wire | :metal => place_text(conductor.to)
  }

  "{conductor.kind.name} {place_text(conductor.from)} {extent} diameter {conductor.diameter}"
}
