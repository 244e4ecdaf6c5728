// Draws each kind of part, in the room that the rules say it takes. Cards are seen edge on.
import ../catalog/geometry { Point, Rect }
import ../catalog/parts { Cooler }
import ../rules/machine { Seated }
import ./cables
import ./shapes { Caption, Fan, Plate }

// `processor` is the middle of the processor's socket, where a pump goes.
pub view PartArt(one: Seated, processor: Point) {
  (at, title) = (one.body(), one.item.title())

  <Plate class="body" at={at} corner={2.5}/>
  match one.item.part {
    :processor(_) => <ProcessorArt at={at} title={title}/>
    :cooler(cooler) if cooler.is_liquid => <LiquidArt at={at} title={title} pump={processor}/>
    :cooler(cooler) => <AirArt at={at} cooler={cooler}/>
    :memory(_) => <Caption class="name" at={at} words={title}/>
    :card(card) => {
      <CardArt at={at} title={title} is_thick={card.rows > 1}/>
      for plug in one.hookups {
        <Plate
          class="power-inlet"
          data-kind={plug.socket.kind.name}
          at={Rect.around(cables.inlet(one, plug), 12, 5)}
        />
      }
    }
    :drive(_) => <DriveArt at={at} title={title}/>
  }
}

view ProcessorArt(at: Rect, title: Str) {
  <Plate class="lid" at={at.grown(-2)} corner={4.0}/>
  <Caption class="name" at={at} words={title}/>
}

// A low cooler's fan faces us. A tower's fans are seen edge on, at each side of its fins.
view AirArt(at: Rect, cooler: Cooler) {
  if cooler.width == cooler.depth {
    <Fan center={at.center()} radius={at.width / 2 - 2}/>
  } else {
    <Plate class="flat-fins" at={Rect(at.x + 13, at.y + 2, at.width - 26, at.height - 4)}/>
    for i in 0..4 {
      for y in [at.y + 26, at.bottom() - 28] {
        <circle class="heat-pipe" cx={at.center().x - 18 + 12 * i} cy={y} r="3.6"/>
      }
    }
  }
  <NamePlate at={Rect(at.center().x - 29, at.bottom() - 16, 58, 13)} title={cooler.title}/>
}

view LiquidArt(at: Rect, title: Str, pump: Point) {
  is_upright = at.height > at.width

  for side in [-3, 3] {
    <path class="hose" d={hose(pump, at, side)}/>
    <path class="hose shine" d={hose(pump, at, side)}/>
  }
  <circle class="body" cx={pump.x} cy={pump.y} r="37"/>
  <circle class="coolant" cx={pump.x} cy={pump.y} r="33.5"/>
  if is_upright {
    <Plate class="flat-fins" at={Rect(at.x + 3, at.y + 14, at.width - 6, at.height - 28)}/>
    <NamePlate at={Rect.around(at.center(), 15, 62)} title={title}/>
  } else {
    <Plate class="fins" at={Rect(at.x + 14, at.y + 3, at.width - 28, at.height - 6)}/>
    <NamePlate at={Rect.around(at.center(), 62, 15)} title={title}/>
  }
}

fn hose(pump: Point, radiator: Rect, side: Int) -> Text {
  (x, y) = (pump.x + side, pump.y - 34)
  if radiator.height > radiator.width {
    "M{x} {y}Q{x} {side - 6} {pump.x + 40} {side - 6}H{radiator.x - 50}c25 0 25 9 50 9"
  } else {
    end = radiator.x + 12 + side
    "M{x} {y}C{x} {y - 32 - side} {end} {y - 16 - side} {end} {radiator.bottom()}"
  }
}

view CardArt(at: Rect, title: Str, is_thick: Bool) {
  if is_thick {
    <Plate class="fins" at={Rect(at.x + 8, at.y + 20, at.width - 14, at.height - 24)}/>
    <path class="heat-pipe long" d="M{at.x + 16} {at.y + 28}H{at.right() - 14}"/>
  }
  <Plate class="bracket" at={Rect(at.x - 9, at.y + 1, 11, at.height - 2)}/>
  <text class="name start" class.large={is_thick} x={at.x + 10} y={at.y + 10}>{title}</text>
}

view DriveArt(at: Rect, title: Str) {
  <Plate class="contacts" at={Rect(at.x, at.y + 3, 3, at.height - 6)} corner={0.0}/>
  <Caption class="name" at={at} words={title}/>
  <circle class="screw" cx={at.right() - 4} cy={at.center().y} r="1.6"/>
}

view NamePlate(at: Rect, title: Str) {
  <Plate class="name-plate" at={at} corner={3.0}/>
  <Caption class="name" at={at} words={title}/>
}
