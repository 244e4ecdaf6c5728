import ../catalog/boards { Board }
import ../catalog/speed { channel, off, pcie, sata }
import ./helpers { built, continent, continent_layouts, harbor, mainland, memory_layouts, seat }

fn speeds(machine: Machine) -> List<Speed> { machine.seated.map(one => speed_of(machine, one)) }

fn causes(machine: Machine, position: Int) -> List<Cause> {
  flags_on(machine, machine.seated[position]).map(flag => flag.cause)
}

test "an M.2 drive switches off the SATA ports that it shares with, and no others" {
  var machine = Machine(mainland)
  seat(edit machine, :drive(:granary), [:bay3, :sata2, :power1])
  seat(edit machine, :drive(:satchel), [:bay1, :sata3, :power2])
  expect speeds(machine) == [sata, sata]
  seat(edit machine, :drive(:gazelle), [:m2b])
  expect speeds(machine) == [off, sata, pcie(:gen4, 4)]
  expect causes(machine, 0) == [:sharing(Item { part: :drive(:gazelle) }, :m2b)]
}

test "when two parts each take a card's lanes, both are named" {
  var machine = Machine(continent)
  seat(edit machine, :card(:marlin), [:slot1, :eight1])
  seat(edit machine, :card(:courier), [:slot3])
  seat(edit machine, :drive(:hare), [:m2b])
  expect speeds(machine) == [pcie(:gen4, 8), pcie(:gen3, 4), pcie(:gen3, 4)]
  expect causes(machine, 0) == [
    :sharing(Item { part: :card(:courier) }, :slot3),
    :sharing(Item { part: :drive(:hare) }, :m2b),
  ]
}

test "a card that only uses eight lanes doesn't miss the other eight" {
  var machine = Machine(continent)
  seat(edit machine, :card(:minnow), [:slot1])
  seat(edit machine, :card(:courier), [:slot3])
  expect causes(machine, 0) == []
}

test "a slow socket is the board's doing, and a processor limits only the sockets that it feeds" {
  var machine = Machine(mainland)
  seat(edit machine, :drive(:cheetah), [:m2a])
  seat(edit machine, :drive(:cheetah), [:m2b])
  expect speeds(machine) == [pcie(:gen5, 4), pcie(:gen4, 4)]
  seat(edit machine, :processor(:ember), [:cpu])
  expect causes(machine, 0) == [:processor(Item { part: :processor(:ember) })]
  expect causes(machine, 1) == [:wiring]
}

// The lanes of PCIe 1, PCIe 3 and M.2 B, by which of them are filled.
table manual_lanes(has_ember: Bool, slot1: Bool, slot3: Bool, m2b: Bool) -> List<Int> {
  true  | true  | true  | true  => [4, 2, 2]
  true  | true  | true  | false => [4, 4, 0]
  true  | true  | false | true  => [4, 0, 4]
  true  | true  | false | false => [8, 0, 0]
  false | true  | true  | true  => [8, 4, 4]
  false | true  | true  | false => [8, 8, 0]
  false | true  | false | true  => [8, 0, 4]
  false | true  | false | false => [16, 0, 0]
  _     | false | _     | true  => [0, 4, 4]
  _     | false | _     | false => [0, 8, 0]
}

test "in every layout of a Continent Pro, a part has its lanes, and names each culprit once" {
  ember = Item { part: :processor(:ember) }
  for machine in continent_layouts() {
    has_ember = machine.find(ember) is not none
    holders = [Socket.slot1, :slot3, :m2b].map(socket => machine.holder_of(socket)?.item)
    filled = holders.map(item => item is not none)
    for i, lanes in manual_lanes(has_ember, filled[0], filled[1], filled[2]) {
      one = machine.find(holders[i] else continue) else panic("a holder isn't seated")
      full = one.item.part.full_speed()
      expect speed_of(machine, one).width == min(full.width, lanes)
      expect speed_of(machine, one).rate == min(full.rate, if has_ember { 2000 } else { 4000 })

      others = holders.filter_map(it => it).filter(item => item != one.item)
      named = flags_on(machine, one).filter_map(flag => flag.cause.item())
      if full.width <= lanes {
        expect named == if has_ember and full.rate > 2000 { [ember] } else { [] }
      } else if has_ember and filled[0] {
        expect named == [ember] + others
      } else {
        // The board takes from PCIe 1 for either of the others, and from PCIe 3 for M.2 B.
        takers = holders[i + 1..].filter_map(it => it)
        expect named == if has_ember and full.width > 8 { [ember] + takers } else { takers }
      }
    }
  }
}

test "two sticks on one channel slow each other" {
  var machine = Machine(harbor)
  for socket in [Socket.a1, :a2, :b1] { seat(edit machine, :memory(:ledger), [socket]) }
  expect speeds(machine) == [channel(4800), channel(4800), channel(6000)]
}

test "in every layout of memory, a stick has the right speed, and names each culprit once" {
  board = each(Board.all)
  for machine in memory_layouts(board) {
    for one in machine.seated {
      full = one.item.part.full_speed().rate
      neighbor = machine.seated.first_where(
        it => it != one and it.seat.socket.name[0] == one.seat.socket.name[0]
      )
      on_channel = match neighbor {
        none => full
        some(other) if machine.seated.size == 2 => min(full, other.item.part.full_speed().rate) / 2
        some(_) => min(full, if board == :continent { 5600 } else { 4800 })
      }

      slowest = machine.seated.map(it => it.item.part.full_speed().rate).min() else full
      expect speed_of(machine, one) == channel(min(on_channel, slowest))
      named = flags_on(machine, one).map(flag => flag.cause.item()?.title() else "the board")
      culprits = machine.seated.filter(
        it => it.item.part.full_speed().rate < full or (it == neighbor and on_channel < full)
      )
      expect named.sorted() == culprits.map(it => it.item.title()).sorted()
    }
  }
}

test "of a culprit's limits only the tightest is told, and a slower stick wins a tie" {
  (slow, other) = (Item { part: :memory(:jotter) }, Item { part: :memory(:almanac) })
  shared = Limit {
    item: Item { part: :memory(:ledger) },
    socket: :a1,
    cap: channel(4800),
    cause: :sharing(slow, :a2),
  }

  paced = Limit { ..shared, cause: :slower_stick(slow) }
  halved = Limit { ..shared, cap: channel(2400), cause: :one_channel(slow) }
  apart = Limit { ..shared, cap: channel(5600), cause: :sharing(other, :a2) }
  expect named_once([shared, apart, paced]) == [apart, paced]
  expect named_once([paced, shared]) == [paced]
  expect named_once([shared, halved, paced, apart]) == [halved, apart]
}

test "a processor slows down under a cooler that's too weak, but not one that's just enough" {
  var machine = Machine(mainland)
  seat(edit machine, :processor(:furnace), [:cpu])
  seat(edit machine, :cooler(:breeze), [:mount, :fan1])
  expect speeds(machine)[0] == Speed { width: 16, rate: 4900 }
  expect causes(machine, 0) == [:heat(Item { part: :cooler(:breeze) })]
  machine.unseat(Item { part: :cooler(:breeze) })
  seat(edit machine, :cooler(:brook), [:roof, :mount, :fan1, :fan2])
  expect causes(machine, 0) == []
}

test "each processor has the right MHz under each cooler" {
  rates = Processor.all.map(chip => Cooler.all.map(cooler => {
    speeds(built(continent, [:processor(chip), :cooler(cooler)]).machine)[0].rate
  }))

  expect rates == [
    [4400, 4400, 4400, 4400, 4400],
    [4600, 5000, 5000, 5000, 5000],
    [4100, 4900, 5600, 5600, 5600],
  ]
}
