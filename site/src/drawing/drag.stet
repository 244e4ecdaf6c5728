// A part that's being dragged, and where it would land.
import ../catalog/geometry { Point, Rect }
import ../catalog/parts { Part }
import ../catalog/sockets { Socket, Spot }
import ../reports/places { destinations }
import ../rules/chassis { body }
import ../rules/machine { Machine, Seated }

// A press that strays less than this is a click.
const slack = 4

// A part that's let go farther than this from any place goes back.
const reach = 18

// `pointer` tells the mouse or pen that holds the part from any other.
pub data Drag { held: Seated, pointer: Int, from: Point, to: Point, is_lifted: Bool = false }

pub fn Drag.follow(edit self, to: Point) {
  @to = to
  if @offset().x.abs() + @offset().y.abs() >= slack { @is_lifted = true }
}

pub fn Drag.offset(self) -> Point { Point { x: @to.x - @from.x, y: @to.y - @from.y } }

// The nearest place to the pointer. A thick card's places overlap, so there it's the one that the
// card is most nearly level with.
pub fn Drag.target(self, machine: Machine) -> Socket? {
  (part, top) = (@held.item.part, @held.body().y + @offset().y)
  near =
    destinations(machine, @held.item).filter(spot => distance(landing(part, spot), @to) <= reach)
  near.min_by(
    spot => (distance(landing(part, spot), @to), (landing(part, spot).y - top).abs())
  )?.socket
}

// The room that a part would take at a seat, or else the port that its cable would go to.
fn landing(part: Part, spot: Spot) -> Rect {
  if spot.socket.kind == part.seat_kind() { body(part, spot) } else { spot.rect }
}

fn distance(rect: Rect, point: Point) -> Int {
  max(0, max(rect.x - point.x, point.x - rect.right()))
    + max(0, max(rect.y - point.y, point.y - rect.bottom()))
}
