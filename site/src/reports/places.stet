// Where else a part could go, what would come of it, and what's in the way.
import ../catalog/parts { Part }
import ../catalog/sockets { Kind, Socket, Spot }
import ../rules/build { Build }
import ../rules/flags { speed_of }
import ../rules/machine { Item, Machine, Seated }
import ../rules/seating { Obstacle, free_spots, obstacle_at, pick_hookups, spots_of }
import ./effects { effects }
import ./findings { Finding }
import ./words { Remark, Tone, distinct, listed }

pub type Outcome = current | blocked(reason: Text) | open(List<Remark>)
pub data Place { key socket: Socket, spot: Spot, outcome: Outcome }

pub fn places(build: Build, item: Item) -> List<Place> {
  destinations(build.machine, item).map(spot => {
    Place { socket: spot.socket, spot, outcome: outcome_at(build, item, spot.socket) }
  })
}

// A part can change seats, and a seated drive can change its SATA port too.
pub fn destinations(machine: Machine, item: Item) -> List<Spot> {
  seats = spots_of(machine, item.part.seat_kind())
  has_port = machine.find(item) is not none and item.part.hookup_kinds().has(:sata)
  if has_port { spots_of(machine, :sata) + seats } else { seats }
}

pub fn outcome_at(build: Build, item: Item, socket: Socket) -> Outcome {
  if build.machine.holder_of(socket)?.item == item { return :current }
  after = build.after(:move(item, socket)) catch obstacle {
    return :blocked(explain(build.machine, item.part, socket, obstacle))
  }

  :open(effects(build, after, subject: item))
}

// A place is good if moving there does no harm.
pub fn Place.tone(self) -> Tone {
  :open(remarks) = @outcome else return :plain
  [Tone.off, :slow].first_where(tone => remarks.any(remark => remark.tone == tone)) else :good
}

// A slow socket is the board's doing, but another part may be why this one isn't in a faster one.
// These are the parts that have such a socket, and that its flags don't already name.
pub fn rivals(build: Build, finding: Finding) -> List<Seated> {
  if finding.flags.all(flag => flag.cause != :wiring) { return [] }
  here = speed_of(build.machine, finding.seated).total()
  build.machine.seated.filter(other => {
    if finding.flags.any(flag => flag.cause.item() == other.item) { return false }
    swapped = build.after(:move(finding.item, other.seat.socket)) catch _ { return false }
    swapped.machine.find(finding.item) is some(there)
      and speed_of(swapped.machine, there).total() > here
  })
}

fn explain(machine: Machine, part: Part, socket: Socket, obstacle: Obstacle) -> Text {
  (case, label) = (machine.chassis.case.title, socket.label)
  match obstacle {
    :misfit(:wrong_kind | :seat_too_small) => "{label} is too small for it."
    :misfit(:too_long) => "It's too long for the {case} case."
    :misfit(:too_tall) => "It's too tall for the {case} case."
    :misfit(:too_thick) => "It's too thick for {label} in the {case} case."
    :taken(by) => "{by.title()} has {label}."
    :covered(by) => "{by.title()} covers {label}."
    :would_cover(other) => "In {label}, it would cover a socket that {other.title()} has."
    :short_of(kind) => shortage(machine, part, kind)
  }
}

fn shortage(machine: Machine, part: Part, kind: Kind) -> Text {
  needed = part.hookup_kinds().count(it => it == kind)
  in_all = spots_of(machine, kind).size

  // Every board has the ports and headers for any one part, so only a supply can have too few.
  if in_all < needed {
    has = if in_all == 0 { "none" } else { "only {in_all}" }
    return "It needs {needed} × {kind.noun}, and {machine.chassis.supply.title} has {has}."
  }

  free = match free_spots(machine, kind).size {
    0 => "none is"
    1 => "only 1 is"
    count => "only {count} are"
  }

  takers = spots_of(machine, kind).filter_map(spot => {
    machine.seated.first_where(one => one.uses(spot.socket) or one.covers(spot))?.item.title()
  })

  blame = if takers.is_empty() { "" } else { ", because of {listed(distinct(takers))}" }
  "It needs {needed} × {kind.noun}, and {free} free{blame}."
}

pub fn why_benched(machine: Machine, part: Part) -> Text {
  seats = spots_of(machine, part.seat_kind())
  if seats.is_empty() {
    return "The {machine.chassis.case.title} case has no {part.seat_kind().noun}."
  }

  // Seats that are too small are only worth a mention if they all are.
  large = seats.filter(seat => seat.size >= part.seat_size())
  var reasons = (if large.is_empty() { seats } else { large }).filter_map(seat => {
    explain(machine, part, seat.socket, try obstacle_at(machine, part, seat))
  })

  var has_room = seats.any(seat => obstacle_at(machine, part, seat) is none)
  _ = pick_hookups(machine, part, []) catch obstacle {
    reasons.insert(0, explain(machine, part, seats[0].socket, obstacle))
    has_room = false
  }

  // The page seats any part that has room, but a link opens as it was written.
  if has_room { return "There's room for it, but it hasn't been seated." }
  distinct(reasons).join(" ")
}
