// The cutaway drawing of the whole computer.
import page
import ../catalog/geometry { Point }
import ../catalog/parts { Part }
import ../reports/findings { details, tone_of }
import ../reports/lanes { all_lanes }
import ../rules/build { Change }
import ../rules/machine { Seated }
import ../workshop
import ./cables { Cable, route }
import ./chassis_art { BoardArt, CaseArt, SocketArt, SupplyArt }
import ./drag { Drag }
import ./marks { FlagMarks }
import ./part_art { PartArt }
import ./shapes { Patterns }
import ./targets { Ghosts, Targets }

pub view Cutaway() {
  var drag: Drag? = none
  live machine = workshop.machine
  live cables = route(@machine)
  live frame = @machine.chassis.case.inside.grown(16)

  // Escape ends a drag by putting the part down, and so does any change that takes the part away.
  live is_held =
    @drag is some(it) and workshop.selected == it.held.item and @machine.seated.has(it.held)
  live lifted = if @is_held and @drag?.is_lifted == true { @drag } else { none }

  fn point_of(event: PointerEvent) -> Point {
    box = page.rect(".cutaway") else panic("the drawing isn't on the page")
    scale = F64(@frame.width) / box.width
    Point {
      x: @frame.x + ((event.client_x - box.x) * scale).to_int_clamped(-1000, 1000),
      y: @frame.y + ((event.client_y - box.y) * scale).to_int_clamped(-1000, 1000),
    }
  }

  // A finger has to be able to scroll the page, so it moves a part by two taps instead.
  fn grab(held: Seated, event: PointerEvent) {
    if event.button != 0 or event.touch { return }
    at = point_of(event)
    @drag = Drag { held, pointer: event.id, from: at, to: at }
  }

  fn follow(event: PointerEvent) {
    if @drag?.pointer != event.id { return }
    var next = @drag else return
    next.follow(point_of(event))
    if next.is_lifted != @drag?.is_lifted { workshop.select(next.held.item) }
    @drag = next
    if @lifted is some(it) {
      workshop.consider(it.target(@machine).map(to => Change.move(it.held.item, to)))
    }
  }

  fn release(event: PointerEvent, is_drop: Bool) {
    if @drag?.pointer != event.id { return }
    if is_drop and @lifted is some(it) and it.target(@machine) is some(to) {
      workshop.move(it.held.item, to)
    }

    @drag = none
    workshop.consider(none)
  }

  <svg
    class="cutaway"
    viewBox="{@frame.x} {@frame.y} {@frame.width} {@frame.height}"
    style.--shape={F64(@frame.width) / F64(@frame.height)}
    role="group"
    aria-label="Cutaway of the {@machine.chassis.case.title} case"
    on.pointermove={follow(event)}
    on.pointerup={release(event, is_drop: true)}
    on.pointerleave={release(event, is_drop: false)}
    on.pointercancel={release(event, is_drop: false)}
  >
    <Patterns/>
    <Backdrop cables={@cables.filter(cable => not is_in_front(cable))}/>
    for one in @machine.seated.sorted_by(one => layer(one.item.part)) key one.item {
      <SeatedPart one={one} on.pointerdown={grab(one, event)} on.pointermove={}/>
    }
    for cable in @cables if is_in_front(cable) { <CableArt cable={cable}/> }
    // A covered socket shows through whatever lies over it.
    for spot in @machine.spots if @machine.cover_of(spot) is not none {
      <SocketArt class="covered" spot={spot}/>
    }
    <FlagMarks machine={@machine}/>
    if workshop.selected is some(item) { <Targets item={item}/> }
    <Ghosts/>
    if @lifted is some(it) {
      <g
        class="part lifted"
        data-role={it.held.item.part.name}
        transform="translate({it.offset().x} {it.offset().y})"
      >
        <PartArt one={it.held} processor={@machine.chassis.board.processor_center()}/>
      </g>
    }
  </svg>
}

// Everything that's behind the parts.
view Backdrop(cables: [Cable]) {
  live data_sockets = all_lanes(workshop.machine)

  machine = workshop.machine

  <g role="presentation" on.click={workshop.select(none)}>
    <CaseArt case={machine.chassis.case}/>
    <BoardArt board={machine.chassis.board}/>
    <SupplyArt chassis={machine.chassis}/>
    for cable in cables { <CableArt cable={cable}/> }
    for spot in machine.spots {
      row = copy @data_sockets.first_where(it => it.socket == spot.socket)
      <SocketArt
        class="socket"
        class.free={machine.is_free(spot)}
        class.dead={row?.left == 0}
        data-tip={row?.summary(machine)}
        spot={spot}
      />
    }
  </g>
}

view SeatedPart(one: Seated, ...g) {
  machine = workshop.machine
  <g
    class="part"
    data-role={one.item.part.name}
    data-seat={one.seat.socket.name}
    data-tone={tone_of(machine, one).name}
    role="button"
    tabindex="0"
    aria-label="{one.item.title()}, in {one.place()}, {details(machine, one).text}"
    aria-pressed={workshop.selected == one.item}
    on.click={workshop.select(one.item)}
    on.keydown.enter={workshop.select(one.item)}
    on.keydown.space.prevent={workshop.select(one.item)}
    ...
  >
    <PartArt one={one} processor={machine.chassis.board.processor_center()}/>
  </g>
}

// The processor is drawn last, as if its cooler had been cut open.
fn layer(part: Part) -> Int {
  if part is :processor(_) { 1 } else { 0 }
}

// A card's cables plug into the edge that faces us. The others pass behind the cards.
fn is_in_front(cable: Cable) -> Bool { cable.owner?.part is some(:card(_)) }

view CableArt(cable: Cable) {
  <g class="cable" data-kind={cable.socket.kind.name} data-from={cable.socket.name}>
    <path class="sleeve" d={cable.path()}/>
    <path d={cable.path()}/>
  </g>
}
