// A chassis is a case with its board and its power supply. Between them they have every socket.
// This file says what room a part takes in one, and so what it covers.
import ../catalog/boards { Board, row_height, row_top }
import ../catalog/cases { Case }
import ../catalog/geometry { Rect }
import ../catalog/parts { Cooler, Part }
import ../catalog/sockets { Socket, Spot }
import ../catalog/supplies { Supply }

pub data Chassis { case: Case, board: Board, supply: Supply } where case.takes(board)

// The board itself always has these two.
pub const board_plugs: List<Socket> = [:main, :eps]

pub fn Chassis.supply_body(self) -> Rect { Rect(-2, @case.inside.bottom() - 64, 194, 60) }

pub fn Chassis.spots(self) -> List<Spot> {
  // A socket's name stands for just one place.
  claim result.all_distinct(spot => spot.socket)

  // No board holds its processor back.
  claim every spot in result {
    if spot.socket == :cpu { spot.wiring is none and not spot.is_direct }
  }

  @board.spots() + @case.spots() + @supply.spots(@supply_body())
}

// A board that's too large for the case brings the smallest case that takes it.
pub fn Chassis.with_board(self, board: Board) -> Chassis {
  if @case.takes(board) { return Chassis { ..self, board } }
  case = Case.all.first_where(it => it.takes(board)) else panic("no case takes this board")
  Chassis { ..self, case, board }
}

// A case that's too small for the board brings the largest board that it takes.
pub fn Chassis.with_case(self, case: Case) -> Chassis {
  if case.takes(@board) { return Chassis { ..self, case } }
  board = Board.all.last_where(it => case.takes(it)) else panic("this case takes no board")
  Chassis { ..self, case, board }
}

// The room that a part takes when it's in this seat.
pub fn body(part: Part, seat: Spot) -> Rect {
  at = seat.rect
  match part {
    :card(card) => Rect(0, at.y - 4, card.length, card.rows * row_height - 1)
    :cooler(cooler) if cooler.is_liquid => radiator_body(cooler, at)
    :cooler(cooler) => Rect.around(at.center(), cooler.depth, cooler.width)
    :drive(drive) => Rect(at.x, at.y, drive.shape.length, drive.shape.thickness)
    :processor(_) | :memory(_) => at
  }
}

fn radiator_body(cooler: Cooler, mount: Rect) -> Rect {
  if mount.width > mount.height {
    Rect(mount.x, mount.y, cooler.width, cooler.depth)
  } else {
    Rect(mount.x, mount.y, cooler.depth, cooler.width)
  }
}

pub fn covers(part: Part, seat: Spot, other: Spot) -> Bool {
  // If any square millimeter of another socket is under the part, that socket is covered.
  claim every x: Int, y: Int {
    if has_square(body(part, seat), x, y) and has_square(other.rect, x, y) {
      result or other.socket == seat.socket or is_never_covered(other.socket)
    }
  }

  other.socket != seat.socket
    and other.socket.kind.can_be_covered
    and body(part, seat).overlaps(other.rect)
}

spec fn is_never_covered(socket: Socket) -> Bool {
  socket is :cpu | :mount
    or socket.kind is :main_plug | :processor_plug | :card_plug | :dense_plug | :drive_plug
}

spec fn has_square(rect: Rect, x: Int, y: Int) -> Bool {
  rect.x <= x < rect.x + rect.width and rect.y <= y < rect.y + rect.height
}

pub type Misfit = wrong_kind | seat_too_small | too_long | too_thick | too_tall

// Why a part couldn't have this seat even if the case held nothing else.
pub fn misfit(case: Case, part: Part, seat: Spot) -> Misfit? {
  if seat.socket.kind != part.seat_kind() { return :wrong_kind }
  if seat.size < part.seat_size() { return :seat_too_small }
  if part is :card(_) and body(part, seat).bottom() > row_top(case.rows + 1) { return :too_thick }
  if part is :cooler(cooler) and cooler.height > case.headroom { return :too_tall }
  if not case.inside.encloses(body(part, seat)) { return :too_long }
  none
}
