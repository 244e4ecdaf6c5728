import ../catalog/sockets { Socket }
import ../catalog/speed { off }
import ./chassis { Chassis }
import ./flags { speed_of }
import ./helpers { built, harbor, mainland, seat }

test "a supply is overloaded past its rating, and not at it" {
  var machine = Machine(Chassis { ..mainland, supply: :spark })
  seat(edit machine, :processor(:blaze), [:cpu])
  seat(edit machine, :card(:marlin), [:slot1, :eight1])
  seat(edit machine, :card(:minnow), [:slot3])
  for socket in [Socket.a1, :a2, :b1, :b2] { seat(edit machine, :memory(:jotter), [socket]) }
  expect watts_drawn(machine) == 450 and not is_overloaded(machine)
  seat(edit machine, :drive(:hare), [:m2a])
  expect is_overloaded(machine)
}

test "a part that's switched off still draws its watts, and one on the bench draws none" {
  var build = built(harbor, [:card(:marlin), :card(:courier), :drive(:gazelle), :drive(:hare)])
  build.add(:card(:leviathan))
  expect speed_of(build.machine, build.machine.seated[1]) == off and build.bench.size == 1
  expect watts_drawn(build.machine) == 40 + 200 + 10 + 7 + 5
}
