// What parts cost once they're seated. The plans price a build with this before arranging it. The
// list adds up its own lines, and both are proved to come to `price_of`.
import ../catalog/parts { Part }
import ../rules/chassis { Chassis }
import ../rules/machine { Item }

pub const data_cable_price = 4

// A computer costs what its case, board, supply and parts do, with $4 for each SATA drive's cable.
pub spec fn price_of(chassis: Chassis, items: [Item]) -> Int {
  chassis.case.price
    + chassis.board.price
    + chassis.supply.price
    + items.sum(item => part_price(item.part))
}

pub spec fn part_price(part: Part) -> Int {
  part.facts().price + if part is :drive(drive) and drive.shape != :stick { 4 } else { 0 }
}

// What a part adds to the total once it's seated.
pub fn price_with_cables(part: Part) -> Int {
  claim result == part_price(part)

  part.facts().price + data_cable_price * part.hookup_kinds().count(kind => kind == :sata)
}

// What the total would be, with all of these seated.
pub fn total_with(chassis: Chassis, items: [Item]) -> Int {
  claim result == price_of(chassis, items)

  chassis.case.price
    + chassis.board.price
    + chassis.supply.price
    + items.sum(item => price_with_cables(item.part))
}
