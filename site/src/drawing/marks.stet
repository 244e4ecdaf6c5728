// Marks the flags on the drawing: a tag on each part that's held back, and a line from its culprit.
import ../catalog/geometry { Point, Rect }
import ../catalog/sockets { Spot }
import ../reports/findings { Finding, findings, tone_of }
import ../rules/flags { Limit, speed_of }
import ../rules/machine { Machine }
import ../rules/power { is_overloaded }
import ./shapes { Caption, Plate }

pub view FlagMarks(machine: Machine) {
  live found = findings(machine)

  for finding in @found {
    <g class="mark" data-tone={tone_of(machine, finding.seated).name}>
      for i, flag in finding.flags key i { <Blame machine={machine} flag={flag}/> }
    </g>
  }
  for finding in @found { <SpeedTag machine={machine} finding={finding}/> }
  if is_overloaded(machine) {
    supply = machine.chassis.supply_body()
    <Tag
      data-tone="off"
      center={Point { x: supply.right() - 44, y: supply.y + 39 }}
      words="OVERLOADED"
    />
  }
}

// The line runs from the socket that was filled to the one that pays for it.
view Blame(machine: Machine, flag: Limit) {
  culprit = machine.find(flag.cause.item() else return) else return
  victim = machine.spot(flag.socket) else return

  if flag.cause is :heat(_) { return }

  (from, to) = (anchor(culprit.seat, victim.rect), anchor(victim, culprit.seat.rect))

  // It bows to one side, which keeps it off the names in between.
  bend = match flag.socket.kind {
    :sata => Point { x: from.x, y: to.y }
    :memory => Point { x: (from.x + to.x) / 2, y: to.y + 12 }
    else => Point { x: max(from.x, to.x) + 20, y: (from.y + to.y) / 2 }
  }

  line = "M{from.x} {from.y}Q{bend.x} {bend.y} {to.x} {to.y}"

  <path class="halo" d={line}/>
  <path class="blame" d={line}/>
  <circle class="culprit" cx={from.x} cy={from.y} r="2.8"/>
  <circle class="victim" cx={to.x} cy={to.y} r="2.4"/>
}

// A point on a socket's edge that's clear of its name.
fn anchor(spot: Spot, other: Rect) -> Point {
  socket = spot.rect
  if spot.socket.kind == :sata { return Point { x: socket.x, y: socket.center().y } }
  Point {
    x: socket.right() - 5,
    y: if other.y < socket.y { socket.y + 1 } else { socket.bottom() },
  }
}

view SpeedTag(machine: Machine, finding: Finding) {
  (one, part) = (finding.seated, finding.item.part)
  (body, speed) = (one.body(), speed_of(machine, one))
  center = match part {
    // Memory sticks are narrower than their tags, so those are staggered.
    :memory(_) => Point { x: body.center().x, y: body.y + 7 + 13 * (Int(one.seat.socket) % 2) }
    :card(_) => Point { x: min(body.right() - 14, 154), y: body.y + 9 }
    else => Point { x: body.right() - 14, y: body.y - 1 }
  }

  <Tag
    data-tone={tone_of(machine, one).name}
    center={center}
    words={
      if speed.is_off() { "OFF" } else { "{100 * speed.total() / part.full_speed().total()}%" }
    }
  />
}

view Tag(center: Point, words: Str, ...g) {
  at = Rect.around(center, 5 * words.size + 8, 12)
  <g class="mark tag" ...>
    <Plate at={at} corner={6.0}/>
    <Caption at={at} words={words}/>
  </g>
}
