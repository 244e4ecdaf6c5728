// The cases, with their drive bays and radiator mounts.
import ./boards { Board, Form }
import ./geometry { Rect }
import ./parts { DriveShape }
import ./sockets { Socket, Spot }

// `form` is the largest board that it takes, and `headroom` the tallest cooler. `rows` counts the
// openings for cards in its back.
pub table Case | title: Str   | price: Int | form: Form | rows: Int | headroom: Int | inside: Rect {
  thimble      | "Thimble"    | 89         | :mini      | 2         | 70            | Rect(-6, -14, 320, 314)
  cottage      | "Cottage"    | 59         | :micro     | 5         | 158           | Rect(-6, -14, 346, 374)
  townhouse    | "Townhouse"  | 95         | :full      | 7         | 170           | Rect(-6, -56, 416, 466)
  lighthouse   | "Lighthouse" | 189        | :full      | 8         | 185           | Rect(-6, -56, 462, 478)
}

pub fn Case.takes(self, board: Board) -> Bool { Int(board.form) <= Int(@form) }

pub table Case.spots(self) -> List<Spot> {
  :thimble    => [bay(:bay1, :small, 236, 60), bay(:bay2, :small, 236, 124)]
  :cottage    => [
    bay(:bay1, :small, 232, 302),
    bay(:bay2, :large, 232, 328),
    radiator_mount(:front, Rect(300, -6, 36, 275)),
  ]
  :townhouse  => [
    bay(:bay1, :small, 300, 24),
    bay(:bay2, :small, 300, 62),
    bay(:bay3, :large, 300, 112),
    bay(:bay4, :large, 300, 148),
    bay(:bay5, :large, 300, 184),
    bay(:bay6, :large, 300, 220),
    radiator_mount(:roof, Rect(40, -50, 275, 36)),
  ]
  :lighthouse => [
    bay(:bay1, :large, 300, 20),
    bay(:bay2, :large, 300, 54),
    bay(:bay3, :large, 300, 88),
    bay(:bay4, :large, 300, 122),
    bay(:bay5, :small, 300, 366),
    bay(:bay6, :small, 300, 394),
    radiator_mount(:roof, Rect(10, -50, 395, 36)),
    radiator_mount(:front, Rect(416, -6, 36, 395)),
  ]
}

fn bay(socket: Socket, shape: DriveShape, x: Int, y: Int) -> Spot {
  Spot { socket, rect: Rect(x, y, shape.length, shape.thickness), size: shape.length }
}

fn radiator_mount(socket: Socket, rect: Rect) -> Spot {
  Spot { socket, rect, size: max(rect.width, rect.height) }
}
