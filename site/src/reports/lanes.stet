// Accounts for each data socket's lanes, including those of the sockets that are still empty.
import ../catalog/boards { Share }
import ../catalog/parts { Processor }
import ../catalog/sockets { Socket, Spot }
import ../catalog/speed { Speed }
import ../rules/flags { speed_of }
import ../rules/machine { Item, Machine }
import ../rules/split { can_split, split, split_cap, split_sockets }
import ./words { Tone, distinct, link_text, listed }
import ./findings { tone_of }

// Of the lanes in its `wiring`, a socket still has `left`, and its part has `used` of those. Any
// one of its `takers` would leave it that few, except in a split, where they do so together.
pub data Lanes {
  key socket: Socket,
  spot: Spot,
  wiring: Speed,
  left: Int,
  used: Int,
  takers: List<Item>,
}

pub fn all_lanes(machine: Machine) -> List<Lanes> {
  spots = machine.spots.filter(spot => spot.socket.kind is :slot | :m2 | :sata)
  spots.sorted_by(spot => Int(spot.socket)).map(spot => {
    wiring = spot.wiring else panic("a data socket has no wiring")
    cuts = caps(machine, spot).filter(cut => cut.1 < wiring.width)
    left = cuts.map(cut => cut.1).min() else wiring.width
    Lanes {
      socket: spot.socket,
      spot,
      wiring,
      left,
      used: if machine.holder_of(spot.socket) is some(one) {
        speed_of(machine, one).width
      } else {
        0
      },
      takers: cuts.filter(cut => cut.1 == left).map(cut => cut.0),
    }
  })
}

// The parts that limit this socket, each with the lanes that it leaves.
fn caps(machine: Machine, spot: Spot) -> List<(Item, Size)> {
  if split_cap(machine, spot.socket) is some(cap) {
    others = [Socket.cpu] + split_sockets.filter(socket => socket != spot.socket)
    return others.filter_map(socket => (try machine.holder_of(socket)?.item, cap.width))
  }

  var found = List<(Item, Size)>()
  shares = machine.chassis.board.shares().filter(share => share.affected == spot.socket)
  for one in machine.seated {
    if spot.is_direct and one.item.part is :processor(chip) {
      found.push((one.item, chip.lanes.width))
    }

    for share in shares {
      if one.uses(share.filled) { found.push((one.item, share.cap.width)) }
    }
  }

  found
}

pub fn switched_off(machine: Machine) -> List<Socket> {
  all_lanes(machine).filter(row => row.left == 0).map(row => row.socket)
}

// What has become of a socket.
pub fn Lanes.status(self, machine: Machine) -> (Tone, Text) {
  takers = listed(distinct(@takers.map(item => item.title())))
  cut = if @left == 0 {
    ", switched off by {takers}"
  } else if @left < @wiring.width {
    ", cut to ×{@left} by {takers}"
  } else {
    ""
  }

  if machine.holder_of(@socket) is some(one) {
    return (tone_of(machine, one), "{one.item.title()}{cut}")
  }

  if machine.cover_of(@spot) is some(one) { return (:plain, "Covered by {one.item.title()}{cut}") }
  (:plain, "Empty{cut}")
}

// All that the map says about a data socket, in a few sentences.
pub fn Lanes.summary(self, machine: Machine) -> Text {
  warning = small_print(machine, @socket)
  "{@socket.label}, {link_text(@wiring)}. {@status(machine).1}. {warning}".trim()
}

// What filling a socket does to the others, or nothing if it shares with none.
pub fn small_print(machine: Machine, socket: Socket) -> Text {
  own = if can_split(machine) and split_sockets.has(socket) {
    split_shares(machine, socket)
  } else {
    machine.chassis.board.shares().filter(share => share.filled == socket)
  }

  lost = own.filter(share => share.cap.is_off()).map(share => "{share.affected.label}")
  var effects = own
    .filter(share => not share.cap.is_off())
    .map(share => { "cuts {share.affected.label} to {link_text(share.cap)}" })
  if not lost.is_empty() { effects.push("switches off {listed(lost)}") }
  if effects.is_empty() { "" } else { "Filling it {listed(effects)}." }
}

// With an Ember, what one socket takes from another depends on whether the third is filled.
fn split_shares(machine: Machine, filled: Socket) -> List<Share> {
  others = split_sockets.filter(socket => socket != filled)
  before = others.filter(socket => machine.holder_of(socket) is not none)
  after = before + [filled]
  others.filter_map(affected => {
    cap = ember_link(machine, affected, after)
    if cap == ember_link(machine, affected, before) {
      none
    } else {
      Share { filled, affected, cap }
    }
  })
}

// What a socket that an Ember feeds would carry, if just these were `filled`.
fn ember_link(machine: Machine, socket: Socket, filled: [Socket]) -> Speed {
  if split(socket, filled.has(:slot1), filled.has(:slot3), filled.has(:m2b)) is some(cap) {
    return cap
  }

  wiring = machine.spot(socket)?.wiring else panic("a data socket has no wiring")
  var link = wiring.held_to(Processor.ember.lanes)
  for share in machine.chassis.board.shares() {
    if share.affected == socket and filled.has(share.filled) { link = link.held_to(share.cap) }
  }

  link
}
