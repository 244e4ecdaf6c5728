import ../catalog/parts { all_parts }
import ../catalog/supplies { Supply }
import ../rules/chassis { Chassis }
import ../rules/helpers { Step, built, continent, crowded_then, harbor, scattered }
import ../rules/seating { seat_best }

test "a part only waits on the bench if there's a reason to give" (steps: List<Step>) {
  build = crowded_then(steps)
  expect build.bench.all(item => not why_benched(build.machine, item.part).is_empty())
}

test "a part that a link leaves on the bench is given a reason too" (seed: u32) {
  build = scattered(seed)
  for item in build.bench {
    reason = why_benched(build.machine, item.part)
    var trial = copy build.machine
    expect not reason.is_empty()
    expect reason.starts_with("There's room") == seat_best(edit trial, item)
  }
}

test "the reasons name what's in the way" {
  tiny = Machine(Chassis { case: :thimble, board: :islet, supply: :dynamo })
  expect why_benched(tiny, :cooler(:brook)) == "The Thimble case has no radiator mount."
  expect why_benched(tiny, :cooler(:gale)) == "It's too tall for the Thimble case."
  expect why_benched(tiny, :card(:orca)) == "It's too thick for PCIe 1 in the Thimble case."
  expect why_benched(built(harbor, [:card(:marlin)]).machine, :card(:orca))
    == "It needs 3 × 8-pin plug, and only 2 are free, because of Marlin 70. Marlin 70 has PCIe 1. "
      + "It's too thick for PCIe 4 in the Cottage case."
}

test "a shortage is blamed on other parts only if the supply would do without them" {
  chassis = Chassis { ..continent, supply: each(Supply.all) }
  for part in all_parts {
    // This case and board take any one part, so only the supply can keep it out.
    fits_alone = built(chassis, [part]).bench.is_empty()
    for other in all_parts {
      reason = why_benched(built(chassis, [other]).machine, part)
      expect reason.contains(chassis.supply.title) == not fits_alone
      expect fits_alone or not reason.contains("because of")
    }
  }
}
