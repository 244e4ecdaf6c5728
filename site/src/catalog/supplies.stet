// The power supplies, and the plugs that come with each.
import ./geometry { Rect }
import ./sockets { Kind, Socket, Spot }

pub table Supply | title: Str | price: Int | watts: Int | card_plugs: Size | dense_plugs: Size
    | drive_plugs: Size {
  spark   | "Spark 450"    | 49  | 450  | 1 | 0 | 2
  dynamo  | "Dynamo 650"   | 79  | 650  | 3 | 0 | 3
  turbine | "Turbine 850"  | 129 | 850  | 3 | 1 | 4
  thunder | "Thunder 1200" | 239 | 1200 | 4 | 1 | 6
}

pub table Supply.plug_count(self, kind: Kind) -> Size {
  _ | :main_plug or :processor_plug => 1
  _ | :card_plug                    => @card_plugs
  _ | :dense_plug                   => @dense_plugs
  _ | :drive_plug                   => @drive_plugs
  else                              => 0
}

table plug_width(kind: Kind) -> Int {
  :main_plug  => 24
  :drive_plug => 9
  :card_plug  => 13
  else        => 16
}

// The plugs are in a row along the top of the supply's `body`.
pub fn Supply.spots(self, body: Rect) -> List<Spot> {
  claim every spot in result { @plug_count(spot.socket.kind) > 0 }
  claim result.all_distinct(spot => spot.socket)

  var spots = List<Spot>(), x = body.x + 4
  for at, socket in Socket.all {
    invariant spots.all_distinct(spot => spot.socket)
      and (every spot in spots { Int(spot.socket) < at })

    if spots.count(spot => spot.socket.kind == socket.kind) < @plug_count(socket.kind) {
      spots.push(Spot { socket, rect: Rect(x, body.y + 3, plug_width(socket.kind), 12) })
      x += plug_width(socket.kind) + 2
    }
  }

  spots
}
