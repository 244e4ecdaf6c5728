// A machine is a chassis with parts seated in it. Other files can read one, but can only change it
// through the functions here, so its claims hold of everything that the page ever shows.
import ../catalog/geometry { Rect }
import ../catalog/parts { Part }
import ../catalog/sockets { Socket, Spot }
import ./chassis { Chassis, board_plugs, body, covers, misfit }

// One part that someone has chosen. `number` tells it from others of the same model.
pub data Item { part: Part, number: Int = 1 }

pub fn Item.title(self) -> Text {
  title = @part.facts().title
  if @number == 1 { "{title}" } else { "{title} #{@number}" }
}

// `hookups` are the ports, headers and plugs that it has besides its seat.
pub data Seated { item: Item, seat: Spot, hookups: List<Spot> }

pub fn Seated.spots(self) -> List<Spot> { [@seat] + @hookups }
pub fn Seated.sockets(self) -> List<Socket> { @spots().map(spot => spot.socket) }
pub fn Seated.body(self) -> Rect { body(@item.part, @seat) }
pub fn Seated.covers(self, spot: Spot) -> Bool { covers(@item.part, @seat, spot) }

// Its seat, and its SATA port if it has one.
pub fn Seated.place(self) -> Text {
  port = @hookups.first_where(spot => spot.socket.kind == :sata) else return @seat.socket.label
  "{@seat.socket.label}, on {port.socket.label}"
}

pub fn Seated.uses(self, socket: Socket) -> Bool {
  claim result == (any spot in @spots() { spot.socket == socket })

  @seat.socket == socket or @hookups.any(spot => spot.socket == socket)
}

pub fn Seated.lies_over(self, other: Seated) -> Bool {
  claim result == (any spot in other.spots() { covers(@item.part, @seat, spot) })

  @covers(other.seat) or other.hookups.any(spot => @covers(spot))
}

pub type Machine {
  pub readonly chassis: Chassis,
  pub readonly spots: List<Spot>,
  pub readonly seated: List<Seated>,
}
  claim @spots == @chassis.spots()
  // No socket or plug is given to two parts, or to a part and the board.
  claim every i, one in @seated {
    every j, other in @seated {
      i == j or (every socket: Socket { not (one.uses(socket) and other.uses(socket)) })
    }
  }
  claim every one in @seated {
    every plug in board_plugs { not one.uses(plug) }
  }
  // Nothing is seated in a covered socket, or hooked up to one.
  claim every one in @seated {
    every other in @seated { not one.lies_over(other) }
  }
  // The same, a socket at a time, so that a proof about one needn't know about the rest.
  claim every one in @seated, other in @seated {
    not one.covers(other.seat) and (every spot in other.hookups { not one.covers(spot) })
  }
  // Every part fits, and has all of its cables.
  claim every one in @seated { is_installed(one, @chassis, @spots) }
  // No part is seated twice, so a flag's culprit is just one of them.
  claim every i, one in @seated {
    every j, other in @seated { i == j or one.item != other.item }
  }

// Whether a part would be properly installed, if it were the only one.
fn is_installed(one: Seated, chassis: Chassis, spots: [Spot]) -> Bool {
  // The claims above call this too, so this one says what it has to mean.
  spec needed = one.item.part.hookup_kinds()
  spec has_cables = one.hookups.size == needed.size
    and (every i in 0..needed.size { one.hookups[i].socket.kind == needed[i] })
  spec are_real = spots.has(one.seat) and (every spot in one.hookups { spots.has(spot) })
  spec are_distinct = every i, spot in one.spots() {
    every j, other in one.spots() { i == j or spot.socket != other.socket }
  }

  spec fits = misfit(chassis.case, one.item.part, one.seat) is none
  claim result == (fits and has_cables and are_real and are_distinct)

  misfit(chassis.case, one.item.part, one.seat) is none
    and one.hookups.map(spot => spot.socket.kind) == one.item.part.hookup_kinds()
    and one.spots().all(spot => spots.has(spot))
    and Set.of(one.sockets()).size == one.spots().size
}

pub fn Machine.new(chassis: Chassis) -> Machine {
  claim result.chassis == chassis and result.seated.is_empty()

  Machine { chassis, spots: chassis.spots(), seated: [] }
}

pub fn Machine.spot(self, socket: Socket) -> Spot? {
  @spots.first_where(spot => spot.socket == socket)
}

pub fn Machine.find(self, item: Item) -> read Seated? {
  claim (result is none) == (every one in @seated { one.item != item })
  claim if result is some(one) { one.item == item }

  @seated.first_where(one => one.item == item)
}

pub fn Machine.holder_of(self, socket: Socket) -> read Seated? {
  claim every one in @seated {
    if one.uses(socket) { result is some(holder) and identical(holder, one) }
  }

  @seated.first_where(one => one.uses(socket))
}

pub fn Machine.cover_of(self, spot: Spot) -> read Seated? {
  @seated.first_where(one => one.covers(spot))
}

pub fn Machine.is_free(self, spot: Spot) -> Bool {
  spec is_blocked = any one in @seated { one.uses(spot.socket) or one.covers(spot) }
  claim result == (spot.socket is not :main | :eps and not is_blocked)

  not board_plugs.has(spot.socket)
    and @seated.all(one => not one.uses(spot.socket) and not one.covers(spot))
}

// Seats a part just as it's proposed, or returns false if that would break a rule.
pub fn Machine.seat(edit self, new: Seated) -> Bool {
  claim @chassis == old @chassis
  claim @seated == if result { old @seated + [new] } else { old @seated }

  // Nothing is refused without cause.
  spec is_sound = is_installed(new, old @chassis, old @spots) and not new.lies_over(new)
  spec has_room = every spot in new.spots() { old @is_free(spot) }
  spec is_harmless = every one in old @seated { one.item != new.item and not new.lies_over(one) }
  claim result == (is_sound and has_room and is_harmless)

  if not is_installed(new, @chassis, @spots) or new.lies_over(new) { return false }
  if not new.spots().all(spot => @is_free(spot)) { return false }
  if @seated.any(one => one.item == new.item or new.lies_over(one)) { return false }
  @seated.push(new)
  true
}

pub fn Machine.unseat(edit self, item: Item) {
  claim @chassis == old @chassis
  claim @seated == (old @seated).filter(one => one.item != item)

  @seated.retain(one => one.item != item)
}
