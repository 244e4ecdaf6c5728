// The cutaway drawing of the whole computer.
import ../catalog/parts { Part }
import ../reports/findings { condition, tone_of }
import ../reports/lanes { switched_off }
import ../rules/machine { Seated }
import ../workshop
import ./cables { Cable, route }
import ./chassis_art { BoardArt, CaseArt, SocketArt, SupplyArt }
import ./marks { FlagMarks }
import ./part_art { PartArt }
import ./shapes { Patterns }

pub view Cutaway() {
  live machine = workshop.machine
  live cables = route(@machine)
  live dead = switched_off(@machine)
  live frame = @machine.chassis.case.inside.grown(16)

  chassis = @machine.chassis

  <svg
    class="cutaway"
    viewBox="{@frame.x} {@frame.y} {@frame.width} {@frame.height}"
    style.--shape={F64(@frame.width) / F64(@frame.height)}
    role="group"
    aria-label="Cutaway of the {chassis.case.title} case"
  >
    <Patterns/>
    <CaseArt case={chassis.case}/>
    <BoardArt board={chassis.board}/>
    <SupplyArt chassis={chassis}/>
    for cable in @cables if not is_in_front(cable) { <CableArt cable={cable}/> }
    for spot in @machine.spots {
      <SocketArt
        class="socket"
        class.free={@machine.is_free(spot)}
        class.dead={@dead.has(spot.socket)}
        spot={spot}
      />
    }
    for one in @machine.seated.sorted_by(one => layer(one.item.part)) key one.item {
      <SeatedPart one={one}/>
    }
    for cable in @cables if is_in_front(cable) { <CableArt cable={cable}/> }
    // A covered socket shows through whatever lies over it.
    for spot in @machine.spots {
      if @machine.cover_of(spot) is not none { <SocketArt class="covered" spot={spot}/> }
    }
    <FlagMarks machine={@machine}/>
  </svg>
}

view SeatedPart(one: Seated, ...g) {
  machine = workshop.machine
  <g
    class="part"
    data-role={one.item.part.name}
    data-seat={one.seat.socket.name}
    data-tone={tone_of(machine, one).name}
    role="button"
    tabindex="0"
    aria-label="{one.item.title()}, in {one.place()}, {condition(machine, one)}"
    aria-pressed={workshop.selected == one.item}
    on.click={workshop.select(one.item)}
    on.keydown.enter={workshop.select(one.item)}
    on.keydown.space.prevent={workshop.select(one.item)}
    ...
  >
    <PartArt one={one} processor={machine.chassis.board.processor_center()}/>
  </g>
}

// The processor is drawn last, as if its cooler had been cut open.
fn layer(part: Part) -> Int {
  if part is :processor(_) { 1 } else { 0 }
}

// A card's cables plug into the edge that faces us. The others pass behind the cards.
fn is_in_front(cable: Cable) -> Bool { cable.owner?.part is some(:card(_)) }

view CableArt(cable: Cable) {
  <g class="cable" data-kind={cable.socket.kind.name} data-from={cable.socket.name}>
    <path class="sleeve" d={cable.path()}/>
    <path d={cable.path()}/>
  </g>
}
