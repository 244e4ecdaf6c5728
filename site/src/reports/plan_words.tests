import ../rules/helpers { build_from, scattered }
import ./findings { details }
import ./plans { answer }
import ./shopping { shopping_list, total }

// All that the plan with the fewest swaps says.
fn told(code: Str, kept: [Piece] = []) -> List<Text> {
  build = build_from(code)
  :plans(plan, _) = answer(build, kept) else panic("no plan")
  figures = (costs(build, plan) + totals(plan)).map(it => "{it.label} {it.value}")
  figures + moves(build, plan) + [the_rest(build, plan)].filter_map(it => it)
}

test "a cable that moves is named, though its part stays" {
  expect told("townhouse.mainland.spark_hare.1.m2b_satchel.1.bay1.sata2.power2") == [
    "No swaps $0",
    "New total $501",
    "Draw 49 W",
    "Satchel 2 TB's cable moves from SATA 2 to SATA 3.",
    "Everything else stays where it is.",
  ]
}

test "a benched cooler that's swapped adds its own price, and then the difference" {
  expect told("cottage.harbor.spark_gale.1_satchel.1_granary.1", kept: [:case(:cottage)]) == [
    "Gale Twin to Puff 80 −$70",
    "From the bench: Gale Twin, Satchel 2 TB and Granary 12 TB, with 2 SATA cables +$411",
    "New total $558",
    "Draw 58 W",
    "Puff 80 goes in Cooler mount, and connects to Fan 1.",
    "Satchel 2 TB goes in Bay 1, and connects to SATA 1 and Drive plug 1.",
    "Granary 12 TB goes in Bay 2, and connects to SATA 2 and Drive plug 2.",
  ]
}

test "a plan's costs add up from the list's total to its own" (seed: u32) {
  set_time_limit(2m)
  build = scattered(seed, most: 10)
  for entry in titled_plans(answer(build, [])) {
    amounts = costs(build, entry.1).map(cost => {
      digits = cost.value.replace("$", "").replace(",", "").replace("−", "-")
      digits.to_int() else panic("not a price")
    })

    expect total(shopping_list(build)) + amounts.sum() == entry.1.total
  }
}

test "the summary promises full speed just when every part would then say that it has it" {
  set_time_limit(2m)
  for seed in 0..150 {
    found = answer(scattered(u32(seed), most: 6), [])
    said = summary(found, []).join(" ")
    for entry in titled_plans(found) {
      machine = entry.1.build.machine
      remarks = machine.seated.map(one => details(machine, one))
      expect said.contains("full speed") == remarks.all(it => it.tone == :good)
      expect said.contains("until it has a cooler")
        == remarks.any(it => it.text.contains("until it has a cooler"))
    }
  }
}

test "with no plan, it says what to leave out, and what's ticked" {
  expect summary(:no_plan([]), [:board(:islet), :case(:thimble)])[1..] == [
    "Leaving out one part isn't enough.",
    "Islet Mini and Thimble are ticked to keep, so no plan may swap them.",
  ]
  expect summary(:no_plan([:drive(:hare)]), [])[1..]
    == ["Leaving out one Hare 1 TB would be enough."]
}
