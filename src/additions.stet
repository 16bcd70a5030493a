// The copper that's added to a design. Whatever proposes it, it only gets in through `add`.
import ./bonding
import ./conductor { Conductor }
import ./design { Design, Stock }
import ./plan { encloses_line }
import ./trench

// The soil that's left between new copper and unconnected metal, or a new rod and any `metal`, in
// metres.
const keep_clear = 0.3

// The soil that's left between rods, in metres, since close ones shield each other.
const rod_spacing = 1.0

// A rod is printed as its top and its length, so one that slanted wouldn't be the one that's
// judged.
pub spec fn is_wire_or_stock_rod(added: Conductor, design: Design) -> Bool {
  added.kind == :wire
    or (added.kind == :rod
      and design.stock is some(stock)
      and added.to.point == added.from.point
      and added.diameter == stock.diameter
      and (added.to.depth - added.from.depth) % stock.length == 0
      and stock.length <= added.to.depth - added.from.depth <= stock.coupled * stock.length)
}

// Laid end to end, the added rods are no longer than all those in stock.
pub spec fn stock_is_enough(added: [Conductor], design: Design) -> Bool {
  driven(added) <= if design.stock is some(stock) { stock.rods * stock.length } else { 0 }
}

// In millimetres.
spec fn driven(added: [Conductor]) -> Int {
  added.sum(each => if each.kind == :rod { each.to.depth - each.from.depth } else { 0 })
}

spec fn whole_lengths(added: [Conductor], stock: Stock) -> Int {
  added.sum(each => if each.kind == :rod { each.drop() / stock.length } else { 0 })
}

// Each added rod has a metre of soil between it and every rod that was drawn or added before it.
pub spec fn rods_stand_apart(drawn: [Conductor], added: [Conductor]) -> Bool {
  every k, rod in added {
    if rod.kind == :rod {
      (every other in drawn { other.kind != :rod or other.clearance(rod) >= 1.0 })
        and every j in 0..k { added[j].kind != :rod or added[j].clearance(rod) >= 1.0 }
    }
  }
}

// No crew has to hole a pipe. A rod has 0.3 m of soil between it and all `metal`, bonded or not,
// and a wire only touches that where it ends.
pub spec fn spares_metal(drawn: [Conductor], added: [Conductor]) -> Bool {
  every copper in added {
    every metal in drawn {
      if metal.kind == :metal and copper.kind == :rod {
        copper.clearance(metal) >= 0.3
      } else if metal.kind == :metal {
        not copper.touches(metal) or copper.ends_on(metal)
      } else {
        true
      }
    }
  }
}

// No added wire is driven down, as a rod is.
pub spec fn wires_are_laid(bonded: [Conductor], added: [Conductor]) -> Bool {
  every k, wire in added {
    if wire.kind == :wire { trench.is_laid(wire, bonded, added[..k]) }
  }
}

pub type Additions {
  pub readonly design: Design,
  pub readonly conductors: List<Conductor>,
  pub readonly bonded: List<Conductor>,  // as drawn
  pub readonly loose: List<Size>,        // indexes into the design's conductors
}
  claim every added in @conductors { @design.property.covers(added.from.point, added.to.point) }
  claim every added in @conductors {
    encloses_line(@design.property.corners, added.from.point, added.to.point)
  }
  claim if @design.stock is some(stock) {
    whole_lengths(@conductors, stock) <= stock.rods
      and driven(@conductors) == whole_lengths(@conductors, stock) * stock.length
  }
  claim every added in @conductors { is_wire_or_stock_rod(added, @design) }
  claim stock_is_enough(@conductors, @design)
  claim rods_stand_apart(@design.conductors, @conductors)
  claim spares_metal(@design.conductors, @conductors)
  claim wires_are_laid(@bonded, @conductors)
  claim every added in @conductors {
    added.kind == :rod or any metal in @bonded { trench.goes_little_deeper(added, metal) }
  }
  claim every index in 0..@design.conductors.size {
    @loose.has(index) or bonding.joined_to(@design.conductors, @design.feed).has(index)
  }
  claim every index in @loose {
    index < @design.conductors.size
      and every added in @conductors { added.clearance(@design.conductors[index]) >= 0.3 }
  }
  claim every metal in @bonded {
    any index in bonding.joined_to(@design.conductors, @design.feed) {
      index < @design.conductors.size and identical(metal, @design.conductors[index])
    }
  }
  claim bonding.are_attached(
    @design.conductors,
    bonding.joined_to(@design.conductors, @design.feed),
    @conductors,
  )

pub fn Additions.new(design: Design) -> Additions {
  claim identical(result.design, design) and result.conductors.is_empty()

  joined = bonding.joined_to(design.conductors, design.feed)
  var bonded = List<Conductor>(), loose = List<Size>()
  for index, conductor in design.conductors {
    if joined.has(index) { bonded.push(conductor) } else { loose.push(index) }
  }

  Additions { design, conductors: [], bonded, loose }
}

// All the metal of the grid so far.
pub fn Additions.grid(self) -> List<Conductor> { @bonded + @conductors }

fn Additions.can_supply(self, conductor: Conductor) -> Bool {
  match conductor.kind {
    :wire => trench.is_laid(conductor, @bonded, @conductors)
    :metal => false
    :rod => @design.stock is some(stock)
      and conductor.from.point == conductor.to.point
      and conductor.diameter == stock.diameter
      and conductor.drop() % stock.length == 0
      and 1 <= conductor.drop() / stock.length <= stock.coupled
      and stock.rods_in(@conductors + [conductor]) <= stock.rods
  }
}

pub fn Additions.has_room_for(self, conductor: Conductor) -> Bool {
  @design.property.covers(conductor.from.point, conductor.to.point)
    and @loose.all(index => conductor.clearance(@design.conductors[index]) >= keep_clear)
    and @design.conductors.all(drawn => drawn.kind != :metal or spares(conductor, drawn))
}

// A rod that's this clear of all `metal` can only be joined to the grid by copper.
fn spares(copper: Conductor, metal: Conductor) -> Bool {
  if copper.kind == :rod { return copper.clearance(metal) >= keep_clear }
  not copper.touches(metal) or copper.ends_on(metal)
}

fn crowds(conductor: Conductor, other: Conductor) -> Bool {
  conductor.kind == :rod and other.kind == :rod and not (other.clearance(conductor) >= rod_spacing)
}

// Returns false, and adds nothing, unless the conductor is allowed and is joined to the grid.
pub fn Additions.add(edit self, conductor: Conductor) -> Bool {
  claim identical(@design, old @design) and identical(@loose, old @loose)
  claim identical(@bonded, old @bonded)
  claim identical(@conductors, if result { old @conductors + [conductor] } else { old @conductors })

  if not @can_supply(conductor) { return false }
  if not @has_room_for(conductor) { return false }
  if (@design.conductors + @conductors).any(other => crowds(conductor, other)) { return false }
  if not @grid().any(metal => metal.touches(conductor)) { return false }

  @conductors.push(conductor)
  true
}
