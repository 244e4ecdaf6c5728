import ../catalog/geometry { Rect }
import ../rules/helpers { Step, crowded_then }

fn touches(rect: Rect, point: Point) -> Bool { rect.encloses(Rect(point.x, point.y, 0, 0)) }

test "each hookup has a cable from its socket to its part, inside the case" (steps: List<Step>) {
  machine = crowded_then(steps).machine
  cables = route(machine)
  pump = Rect.around(machine.chassis.board.processor_center(), 52, 52)
  var expected = board_plugs.size
  for one in machine.seated {
    for spot in one.hookups.filter(it => it.socket != :mount) {
      cable = cables.first_where(it => it.socket == spot.socket) else panic("a cable is missing")
      end = cable.points[cable.points.size - 1]
      expect cable.owner == one.item and touches(spot.rect, cable.points[0])
      expect touches(one.body(), end) or (one.item.part is :cooler(_) and touches(pump, end))
      expected += 1
    }
  }

  expect cables.size == expected
  expect cables.all(cable => cable.points.all(point => touches(machine.chassis.case.inside, point)))
}
