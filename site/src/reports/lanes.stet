// Accounts for each data socket's lanes, including those of the sockets that are still empty. The
// flags have their own account, which starts from each part. Keep the two apart, so that the tests
// can check one against the other.
import ../catalog/sockets { Socket, Spot }
import ../catalog/speed { Speed }
import ../rules/flags { speed_of }
import ../rules/machine { Item, Machine }
import ../rules/split { can_split, split, split_sockets }
import ./words { Tone, distinct, link_text, listed }
import ./findings { tone_of }

// Of the lanes in its `wiring`, a socket still has `left`, and its part has `used` of those. Any
// one of its `takers` would leave it that few, except in a split, where they do so together.
pub data Lanes {
  key socket: Socket,
  spot: Spot,
  wiring: Speed,
  left: Int,
  used: Int,
  takers: List<Item>,
}

pub fn all_lanes(machine: Machine) -> List<Lanes> {
  filled = filled_seats(machine)
  spots = machine.spots.filter(spot => spot.socket.kind is :slot | :m2 | :sata)
  spots.sorted_by(spot => Int(spot.socket)).map(spot => {
    (wiring, room) = (wiring_of(spot), room_of(machine, spot, filled))
    Lanes {
      socket: spot.socket,
      spot,
      wiring,
      left: room.link.width,
      used: if machine.holder_of(spot.socket) is some(one) {
        speed_of(machine, one).width
      } else {
        0
      },
      takers: room.takers.filter_map(socket => machine.holder_of(socket)?.item),
    }
  })
}

// A cable takes no lanes from another socket, so only the seats matter.
fn filled_seats(machine: Machine) -> List<Socket> { machine.seated.map(one => one.seat.socket) }

fn wiring_of(spot: Spot) -> Speed { spot.wiring else panic("a data socket has no wiring") }

// The `link` that a socket has left. If it has lost lanes, the parts in `takers` took the most.
data Room { link: Speed, takers: List<Socket> }

// What a socket would have left under this machine's processor, if just these seats were `filled`.
fn room_of(machine: Machine, spot: Spot, filled: [Socket]) -> Room {
  (wiring, cuts) = (wiring_of(spot), cuts_to(machine, spot, filled))
  var link = wiring
  for cut in cuts { link = link.held_to(cut.cap) }
  if link.width == wiring.width { return Room { link, takers: [] } }
  Room { link, takers: cuts.filter(cut => cut.cap.width == link.width).map(cut => cut.by) }
}

// The part that's seated in `by` holds a socket to `cap`.
data Cut { by: Socket, cap: Speed }

fn cuts_to(machine: Machine, spot: Spot, filled: [Socket]) -> List<Cut> {
  if split(spot.socket, filled) is some(cap) and can_split(machine) {
    others = split_sockets.filter(socket => socket != spot.socket and filled.has(socket))
    return ([Socket.cpu] + others).map(by => Cut { by, cap })
  }

  shares = machine.chassis.board.lane_shares().filter(share => share.affected == spot.socket)
  filled.filter_map(by => {
    if by == :cpu
        and spot.is_direct
        and machine.holder_of(by)?.item.part is some(:processor(chip)) {
      return Cut { by, cap: chip.lanes }
    }

    Cut { by, cap: try shares.first_where(share => share.filled == by)?.cap }
  })
}

pub fn switched_off(machine: Machine) -> List<Socket> {
  all_lanes(machine).filter(row => row.left == 0).map(row => row.socket)
}

// What has become of a socket.
pub fn Lanes.status(self, machine: Machine) -> (Tone, Text) {
  takers = listed(distinct(@takers.map(item => item.title())))
  cut = if @left == 0 {
    ", switched off by {takers}"
  } else if @left < @wiring.width {
    ", cut to ×{@left} by {takers}"
  } else {
    ""
  }

  if machine.holder_of(@socket) is some(one) {
    return (tone_of(machine, one), "{one.item.title()}{cut}")
  }

  if machine.cover_of(@spot) is some(one) { return (:plain, "Covered by {one.item.title()}{cut}") }
  (:plain, "Empty{cut}")
}

// All that the map says about a data socket, in a few sentences.
pub fn Lanes.summary(self, machine: Machine) -> Text {
  warning = small_print(machine, @socket)
  "{@socket.label}, {link_text(@wiring)}. {@status(machine).1}. {warning}".trim()
}

// What filling a socket does to the others, or nothing if it shares with none.
pub fn small_print(machine: Machine, socket: Socket) -> Text {
  losses = if can_split(machine) and split_sockets.has(socket) {
    split_losses(machine, socket)
  } else {
    board_losses(machine, socket)
  }

  lost = losses.filter(loss => loss.left.is_off()).map(loss => "{loss.socket.label}")
  var effects = losses
    .filter(loss => not loss.left.is_off())
    .map(loss => { "cuts {loss.socket.label} to {link_text(loss.left)}" })
  if not lost.is_empty() { effects.push("switches off {listed(lost)}") }
  if effects.is_empty() { "" } else { "Filling it {listed(effects)}." }
}

// What one socket has `left` once another is filled.
data Loss { socket: Socket, left: Speed }

// The board's own shares are told as they're wired, whatever else is filled.
fn board_losses(machine: Machine, socket: Socket) -> List<Loss> {
  own = machine.chassis.board.lane_shares().filter(share => share.filled == socket)
  own.map(share => Loss { socket: share.affected, left: share.cap })
}

// In a split, what one socket takes from another depends on whether the third is filled. So this
// compares the map without it and with it.
fn split_losses(machine: Machine, socket: Socket) -> List<Loss> {
  before = filled_seats(machine).filter(it => it != socket)
  after = before + [socket]
  split_sockets.filter(other => other != socket).filter_map(other => {
    spot = machine.spot(other) else panic("the board lacks a socket of its split")
    left = room_of(machine, spot, after).link
    if left == room_of(machine, spot, before).link { none } else { Loss { socket: other, left } }
  })
}
