// Lays out the cables like lines on a metro map. Power leaves the supply by a gutter under the
// board, and everything runs up a channel beside the board, with a track for each cable.
import ../catalog/geometry { Point }
import ../catalog/sockets { Socket, Spot }
import ../rules/chassis { Chassis, board_plugs }
import ../rules/machine { Item, Machine, Seated }

// A cable runs from `socket` to its `owner`, or to the board if it has none.
pub data Cable { key socket: Socket, owner: Item?, points: List<Point> }

pub fn route(machine: Machine) -> List<Cable> {
  sources = machine.spots.filter(spot => {
    spot.socket != :mount
      and (board_plugs.has(spot.socket) or machine.seated.any(one => one.hookups.has(spot)))
  })

  pitch = min(4, 34 / sources.count(spot => spot.socket.kind != :fan))
  var cables = List<Cable>(), track = 0
  for spot in sources {
    (owner, from) = (machine.holder_of(spot.socket), spot.rect.center())
    points = match owner {
      some(cooler) if spot.socket.kind == :fan => fan_lead(machine.chassis, cooler, spot)
      some(one) => by_channel(machine.chassis, from, inlet(one, spot), track)
      none => board_lead(machine.chassis, spot, track)
    }

    cables.push(Cable { socket: spot.socket, owner: owner?.item, points })
    if spot.socket.kind != :fan { track += pitch }
  }

  cables
}

// Where on a card or a drive the cable from this socket goes in.
pub fn inlet(one: Seated, hookup: Spot) -> Point {
  body = one.body()
  position = one.hookups.find(hookup) else panic("that isn't one of this part's hookups")
  if one.item.part is :card(_) {
    at(min(body.right() - 7, 186), body.y + 15 - 6 * position)
  } else {
    at(body.x, body.center().y - 4 + 8 * position)
  }
}

fn at(x: Int, y: Int) -> Point { Point { x, y } }

fn by_channel(chassis: Chassis, from: Point, to: Point, track: Int) -> List<Point> {
  supply = chassis.supply_body()
  (channel, gutter) = (chassis.board.rect.right() + 6 + track, supply.y - 36 + track)
  is_power = from.y > supply.y
  start: List<Point> = if is_power {
    [at(from.x, supply.y + 3), at(from.x, gutter)]
  } else {
    [from, at(channel, from.y)]
  }

  // A bay on the floor may be short of the channel, and then its cables drop beside the supply.
  is_short = to.y > supply.y and to.x < channel
  riser = if is_short { supply.right() + 4 + track } else { channel }
  middle: List<Point> = match (is_power, is_short) {
    (true, _) => [at(riser, gutter)]
    (false, true) => [at(channel, gutter), at(riser, gutter)]
    (false, false) => []
  }

  start + middle + [at(riser, to.y), to]
}

fn board_lead(chassis: Chassis, plug: Spot, track: Int) -> List<Point> {
  from = plug.rect.center()
  if plug.socket == :main {
    return by_channel(chassis, from, at(chassis.board.rect.right() - 2, 54), track)
  }

  by_channel(chassis, from, at(12, -5), track) + [at(12, 3)]
}

// A cooler's first lead goes to its fan or pump, and a second goes to its radiator's fans.
fn fan_lead(chassis: Chassis, cooler: Seated, header: Spot) -> List<Point> {
  (from, body) = (header.rect.center(), cooler.body())
  if cooler.seat.socket.kind == :radiator and cooler.hookups.last() == header {
    if body.width > body.height { return [from, at(from.x, body.bottom())] }
    return [from, at(body.x, from.y)]
  }

  x = chassis.board.processor_x + 24
  [from, at(from.x, 3), at(x, 3), at(x, 50)]
}

// An SVG path through these points, with its corners rounded.
pub fn Cable.path(self) -> Text {
  var path = ""
  for i, point in @points {
    if @points.get(i - 1) is some(before) and @points.get(i + 1) is some(after) {
      (enter, leave) = (toward(point, before), toward(point, after))
      path.add("L{enter.x} {enter.y}Q{point.x} {point.y} {leave.x} {leave.y}")
    } else {
      path.add("{if i == 0 { "M" } else { "L" }}{point.x} {point.y}")
    }
  }

  path
}

fn toward(corner: Point, next: Point) -> Point {
  at(
    corner.x + ((next.x - corner.x) / 2).clamp(-7, 7),
    corner.y + ((next.y - corner.y) / 2).clamp(-7, 7),
  )
}
