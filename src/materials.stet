// Adds up the copper to buy.
import math
import ./conductor { Conductor, Diameter }

// Rods are bought by the piece, so they're told apart by their length in metres.
pub type Item = wire(Diameter) | rod(Diameter, F64)

// In metres of wire, or a count of rods.
pub data Amount { drawn: F64 = 0.0, added: F64 = 0.0 }

pub data Entry { item: Item, amount: Amount }

// Pipes and other metal aren't bought for the grid, so they're left out.
pub fn list(drawn: [Conductor], added: [Conductor]) -> List<Entry> {
  var entries = List<Entry>()
  for index, conductor in drawn + added {
    (item, quantity) = match conductor.kind {
      :wire => (Item.wire(conductor.diameter), conductor.length())
      :rod => (Item.rod(conductor.diameter, conductor.length().round_to(3)), 1.0)
      :metal => continue
    }

    if not entries.any(entry => entry.item == item) {
      entries.push(Entry { item, amount: Amount {} })
    }

    edit entry = entries.first_where(entry => entry.item == item) else panic("it was just added")
    if index < drawn.size { entry.amount.drawn += quantity } else { entry.amount.added += quantity }
  }

  entries.sorted_by(entry => entry.item is :rod(_, _))
}

// In kilograms, if it's all solid copper.
pub fn mass(conductors: [Conductor]) -> F64 {
  kg_per_cubic_metre = 8960.0
  copper = conductors.filter(conductor => conductor.kind != :metal)
  copper.sum(each => math.pi * each.radius().powi(2) * each.length()) * kg_per_cubic_metre
}
