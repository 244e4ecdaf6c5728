// Chooses sockets for a part. This only proposes, and `Machine.seat` decides.
import ../catalog/parts { Part }
import ../catalog/sockets { Kind, Socket, Spot }
import ./chassis { Misfit, covers, misfit }
import ./flags { speed_of }
import ./machine { Item, Machine, Seated }

pub type Obstacle =
  | misfit(Misfit)
  | taken(by: Item)
  | covered(by: Item)
  | would_cover(Item)
  | short_of(Kind)

pub fn spots_of(machine: Machine, kind: Kind) -> List<Spot> {
  machine.spots.filter(spot => spot.socket.kind == kind)
}

pub fn free_spots(machine: Machine, kind: Kind) -> List<Spot> {
  machine.spots.filter(spot => spot.socket.kind == kind and machine.is_free(spot))
}

// A free socket for each of a part's cables, with those that are `liked` chosen first, in order.
pub fn pick_hookups(machine: Machine, part: Part, liked: [Socket]) -> List<Spot> {
  var picked = List<Spot>()
  for kind in part.hookup_kinds() {
    left = free_spots(machine, kind).filter(spot => not picked.has(spot))
    best =
      left.min_by(spot => liked.find(spot.socket) else liked.size) else fail Obstacle.short_of(kind)
    picked.push(best)
  }

  picked
}

// Why a part can't go straight into this seat, if it can't.
pub fn obstacle_at(machine: Machine, part: Part, seat: Spot) -> Obstacle? {
  if misfit(machine.chassis.case, part, seat) is some(why) { return :misfit(why) }
  if machine.holder_of(seat.socket) is some(one) { return :taken(one.item) }
  if machine.cover_of(seat) is some(one) { return :covered(one.item) }
  under = try machine.seated.first_where(one => one.spots().any(spot => covers(part, seat, spot)))
  :would_cover(under.item)
}

fn loss(machine: Machine) -> Int { machine.seated.sum(one => loss_of(machine, one)) }

// How much speed a part loses, in percent. One that's switched off counts for more than any that's
// slowed, and a graphics card for more than other parts.
pub fn loss_of(machine: Machine, one: Seated) -> Int {
  (part, speed) = (one.item.part, speed_of(machine, one))
  lost = if speed.is_off() { 1000 } else { 100 - 100 * speed.total() / part.full_speed().total() }
  if part.is_graphics() { 3 * lost } else { lost }
}

// Seats a part where the least speed is lost, without moving any other. Among equals it keeps the
// sockets that it `had`, and then leaves the better sockets for later parts.
pub fn seat_best(edit machine: Machine, item: Item, had: [Socket] = []) -> Bool {
  best = trials(machine, item, had).min_by(it => (it.loss, it.changes, it.worth)) else return false
  machine = best.machine
  true
}

// The same, but keeping the sockets that it `had` comes before speed.
pub fn seat_again(edit machine: Machine, item: Item, had: [Socket]) -> Bool {
  best = trials(machine, item, had).min_by(it => (it.changes, it.loss, it.worth)) else return false
  machine = best.machine
  true
}

// One way to seat a part. `changes` counts its sockets that are new to it.
data Trial { machine: Machine, loss: Int, changes: Int, worth: Worth }

fn trials(machine: Machine, item: Item, had: [Socket]) -> List<Trial> {
  proposals(machine, item, had).filter_map(proposal => {
    var next = copy machine
    if not next.seat(proposal) { return none }
    changes = proposal.spots().count(spot => not had.has(spot.socket))
    Trial { loss: loss(next), changes, worth: worth(machine, proposal), machine: next }
  })
}

// Plugs and fan headers are all alike, so only the seat and the SATA port are worth varying.
fn proposals(machine: Machine, item: Item, had: [Socket]) -> List<Seated> {
  usual = pick_hookups(machine, item.part, had) catch _ { return [] }
  choices = match usual {
    [port, ..] if port.socket.kind == :sata =>
      free_spots(machine, :sata).map(it => [it] + usual[1..])
    else => [usual]
  }

  free_spots(machine, item.part.seat_kind())
    .flat_map(seat => { choices.map(hookups => Seated { item, seat, hookups }) })
}

// How much a later part might miss some sockets. Each field only settles a tie in those before it,
// and is 0 for a kind of part that doesn't go by it.
data Worth {
  // A large seat could have taken a larger part.
  size: Int = 0,
  // How many of the board's shares the sockets are in.
  shares: Int = 0,
  // The full speed of the stick that's already on the channel. A slow one has the least to lose.
  partner_rate: Int = 0,
  // It grows away from the end of the board where this kind of part is best put.
  position: Int = 0,
}

Worth is Ordered

fn worth(machine: Machine, proposal: Seated) -> Worth {
  seat = proposal.seat
  match proposal.item.part {
    // The first slot is for graphics, and the rows under it are the likeliest to be covered.
    :card(card) if card.job == :graphics => Worth { position: seat.rect.y }
    :card(_) => Worth { size: seat.size, position: -seat.rect.y }
    // A wide cooler reaches the memory slots that are nearest to it.
    :memory(_) => Worth {
      partner_rate: rate_on_channel(machine, seat.socket),
      position: -seat.rect.x,
    }
    else => Worth { size: seat.size, shares: shares_with(machine, proposal) }
  }
}

fn shares_with(machine: Machine, one: Seated) -> Int {
  machine.chassis.board.shares().count(it => one.uses(it.filled) or one.uses(it.affected))
}

// The full speed of the stick that's already on this slot's channel, or 0 if there's none.
fn rate_on_channel(machine: Machine, slot: Socket) -> Int {
  partner =
    machine.seated.first_where(one => one.seat.socket.channel() == slot.channel()) else return 0
  partner.item.part.full_speed().rate
}
