// Draws the case, the board and the power supply, with their sockets.
import ../catalog/boards { Board, row_top }
import ../catalog/cases { Case }
import ../catalog/geometry { Rect }
import ../catalog/sockets { Spot }
import ../rules/chassis { Chassis }
import ./shapes { Caption, Plate }

pub view CaseArt(case: Case) {
  inside = case.inside

  <g class="case">
    for x in [inside.x + 16, inside.right() - 60] {
      <Plate class="foot" at={Rect(x, inside.bottom() + 4, 44, 10)} corner={3.0}/>
    }
    <Plate class="wall" at={inside.grown(6)} corner={10.0}/>
    <Plate class="tray" at={inside} corner={5.0}/>
    <Plate class="vent" at={Rect(200, inside.bottom() - 60, inside.right() - 208, 55)}/>
    for row in 1..=case.rows {
      <Plate class="opening" at={Rect(inside.x - 6, row_top(row) + 2, 6, 15)} corner={0.0}/>
    }
  </g>
}

pub view BoardArt(board: Board) {
  edge = board.rect.right()
  shield = Rect(-4, 18, 22, 108)

  <g class="board">
    <Plate class="circuit" at={board.rect} corner={4.0}/>
    <Plate class="metal" at={shield} corner={2.0}/>
    <Caption class="name" at={shield} words={board.title}/>
    for i in 0..6 {
      <Plate class="choke" at={Rect(board.processor_x - 47, 38 + 10 * i, 8, 8)}/>
      <circle class="capacitor" cx={board.processor_x - 25 + 10 * i} cy="24" r="3.2"/>
    }
    if board.form != :mini {
      chipset = Rect(168, board.rect.bottom() - 52, 35, 35)
      <Plate class="metal" at={chipset} corner={3.0}/>
      <Caption at={chipset} words="Chipset"/>
    }
    <Plate class="inlet" at={Rect(edge - 13, 28, 11, 52)}/>
    <Caption at={Rect(edge - 13, 28, 11, 52)} words="24-pin"/>
    <Plate class="inlet" at={Rect(3, 3, 18, 10)}/>
    <Caption at={Rect(3, 3, 18, 10)} words="CPU"/>
  </g>
}

pub view SupplyArt(chassis: Chassis) {
  at = chassis.supply_body()

  <g class="supply">
    <Plate class="metal" at={at} corner={4.0}/>
    <Plate class="vent" at={Rect(at.x + 112, at.y + 24, 75, 30)}/>
    <Caption class="name large" at={Rect(at.x, at.y + 22, 110, 34)} words={chassis.supply.title}/>
  </g>
}

pub view SocketArt(spot: Spot, ...g) {
  <g data-socket={spot.socket.name} data-kind={spot.socket.kind.name} ...>
    <Plate at={spot.rect}/>
    <Caption at={spot.rect} words={marking(spot)}/>
  </g>
}

// What's printed on a socket. Plugs are too small for their whole names.
fn marking(spot: Spot) -> Str {
  label = spot.socket.label
  match spot.socket.kind {
    :cooler_mount => ""
    :main_plug => "24-pin"
    :processor_plug => "CPU"
    :dense_plug => "16"
    :card_plug | :drive_plug => label.cut_last(' ').1 else label
    else => label
  }
}
