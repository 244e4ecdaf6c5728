// The cutaway drawing of the whole computer.
import ../catalog/parts { Part }
import ../workshop
import ./chassis_art { BoardArt, CaseArt, SocketArt, SupplyArt }
import ./part_art { PartArt }
import ./shapes { Patterns }

pub view Cutaway() {
  live machine = workshop.machine
  live frame = @machine.chassis.case.inside.grown(16)

  chassis = @machine.chassis

  <svg
    class="cutaway"
    viewBox="{@frame.x} {@frame.y} {@frame.width} {@frame.height}"
    style.--shape={F64(@frame.width) / F64(@frame.height)}
    role="group"
    aria-label="Cutaway of the {chassis.case.title} case"
  >
    <Patterns/>
    <CaseArt case={chassis.case}/>
    <BoardArt board={chassis.board}/>
    <SupplyArt chassis={chassis}/>
    for spot in @machine.spots {
      <SocketArt class="socket" class.free={@machine.is_free(spot)} spot={spot}/>
    }
    for one in @machine.seated.sorted_by(one => layer(one.item.part)) key one.item {
      <g class="part" data-role={one.item.part.name} data-seat={one.seat.socket.name}>
        <PartArt one={one} processor={chassis.board.processor_center()}/>
      </g>
    }
    // A covered socket shows through whatever lies over it.
    for spot in @machine.spots {
      if @machine.cover_of(spot) is not none { <SocketArt class="covered" spot={spot}/> }
    }
  </svg>
}

// The processor is drawn last, as if its cooler had been cut open.
fn layer(part: Part) -> Int {
  if part is :processor(_) { 1 } else { 0 }
}
