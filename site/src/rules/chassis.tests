import ../catalog/parts { all_parts }

fn every_chassis() -> List<Chassis> {
  Case.all.flat_map(case => {
    Board.all
      .filter(board => case.takes(board))
      .map(board => Chassis { case, board, supply: :thunder })
  })
}

fn spot(chassis: Chassis, socket: Socket) -> Spot {
  chassis.spots().first_where(it => it.socket == socket) else panic("no such socket")
}

fn covered(chassis: Chassis, part: Part, seat: Socket) -> List<Socket> {
  chassis.spots().filter(it => covers(part, spot(chassis, seat), it)).map(it => it.socket)
}

const townhouse = Chassis { case: :townhouse, board: :mainland, supply: :dynamo }
const cottage = Chassis { case: :cottage, board: :harbor, supply: :dynamo }

test "thicker and longer parts cover more" {
  expect covered(townhouse, :card(:marlin), :slot1) == []
  expect covered(townhouse, :card(:orca), :slot1) == [:slot2, :sata3, :bay4, :bay5]
  expect covered(townhouse, :card(:leviathan), :slot1)
    == [:slot2, :m2c, :sata3, :sata4, :bay4, :bay5, :bay6]
  expect covered(cottage, :card(:minnow), :slot1) == [:slot2]
  expect covered(cottage, :card(:orca), :slot1) == [:slot2, :slot3, :sata3, :sata4, :front]
  expect covered(townhouse, :cooler(:breeze), :mount) == []
  expect covered(townhouse, :cooler(:gale), :mount) == [:a1]
}

test "a part has to suit its seat and the case" {
  expect misfit(:cottage, :card(:orca), spot(cottage, :slot1)) is none
  expect misfit(:cottage, :card(:orca), spot(cottage, :m2a)) == :wrong_kind
  expect misfit(:cottage, :card(:courier), spot(cottage, :slot2)) == :seat_too_small
  expect misfit(:cottage, :drive(:granary), spot(cottage, :bay1)) == :seat_too_small
  expect misfit(:cottage, :cooler(:torrent), spot(cottage, :front)) == :seat_too_small
  expect misfit(:cottage, :card(:leviathan), spot(cottage, :slot1)) == :too_long
  expect misfit(:cottage, :card(:marlin), spot(cottage, :slot4)) is none
  expect misfit(:cottage, :card(:orca), spot(cottage, :slot4)) == :too_thick
  expect misfit(:cottage, :cooler(:gale), spot(cottage, :mount)) == :too_tall
}

test "a board and a case bring a partner only if they need one" {
  expect townhouse.with_board(:islet).case == :townhouse
  expect cottage.with_board(:continent).case == :townhouse
  expect cottage.with_case(:lighthouse).board == :harbor
  expect townhouse.with_case(:cottage) == cottage
}

test "in every chassis, each socket is listed once, inside the case and clear of the others" {
  for chassis in every_chassis() {
    spots = chassis.spots()
    for i, one in spots {
      expect chassis.case.inside.encloses(one.rect)
      for other in spots[..i] {
        expect one.socket != other.socket
        expect one.socket == :mount or not one.rect.overlaps(other.rect)
      }
    }
  }
}

test "every share is between two of its board's sockets, and takes something away" {
  for chassis in every_chassis() {
    for share in chassis.board.shares() {
      expect share.filled != share.affected and spot(chassis, share.filled).wiring is not none
      expect spot(chassis, share.affected).wiring is some(wiring)
        and wiring.held_to(share.cap) != wiring
    }
  }
}

// The rules only keep parts off each other's sockets. With this catalog, that keeps them apart.
test "whenever two parts would collide, one covers the other's seat" {
  for chassis in every_chassis() {
    placed = all_parts.filter(part => part is not :processor(_)).flat_map(part => {
      chassis.spots().filter(it => misfit(chassis.case, part, it) is none).map(seat => (part, seat))
    })

    for (part, seat) in placed {
      for (other, other_seat) in placed {
        if seat != other_seat and body(part, seat).overlaps(body(other, other_seat)) {
          expect covers(part, seat, other_seat) or covers(other, other_seat, seat)
        }
      }
    }
  }
}
