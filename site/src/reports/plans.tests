import ../catalog/boards { Board }
import ../catalog/cases { Case }
import ../catalog/parts { Cooler, Processor }
import ../catalog/supplies { Supply }
import ../rules/build_code
import ../rules/chassis { Chassis }
import ../rules/examples { Example }
import ../rules/helpers { scattered }
import ../rules/machine { Item }
import ../rules/slow_model { can_be_arranged, has_needless_move, has_no_flag }
import ./shopping { shopping_list, total }

// This model follows "Make it work" in README.md. It tries every swap, and every arrangement of
// each. It has its own sums and rules, so that one slip can't change both it and the planner.
data Rival { chassis: Chassis, items: List<Item>, swaps: Int, price: Int }

fn every_plan(before: Chassis, items: [Item], kept: [Piece]) -> List<Rival> {
  var found = List<Rival>()
  for chassis in chassis_choices(before, kept) {
    for parts in part_choices(items, kept) {
      draw = 40 + parts.sum(it => it.part.facts().watts)
      percent = if chassis.supply == before.supply { 100 } else { 90 }
      if draw * 100 > chassis.supply.watts * percent { continue }
      if not can_be_arranged(chassis, parts) { continue }
      changes = [
        chassis.case != before.case,
        chassis.board != before.board,
        chassis.supply != before.supply,
      ]
      swaps = changes.count(it => it) + parts.count(it => not items.has(it))
      cables = parts.count(it => it.part is :drive(:satchel | :granary))
      prices = [chassis.case.price, chassis.board.price, chassis.supply.price, 4 * cables]
      price = prices.sum() + parts.sum(it => it.part.facts().price)
      found.push(Rival { chassis, items: parts, swaps, price })
    }
  }

  found
}

fn chassis_choices(before: Chassis, kept: [Piece]) -> List<Chassis> {
  var found = List<Chassis>()
  for case in Case.all.filter(it => it == before.case or not kept.has(:case(before.case))) {
    for board in Board.all.filter(it => it == before.board or not kept.has(:board(before.board))) {
      for supply in Supply.all {
        if supply != before.supply and kept.has(:supply(before.supply)) { continue }
        if case.takes(board) { found.push(Chassis { case, board, supply }) }
      }
    }
  }

  found
}

fn part_choices(items: [Item], kept: [Piece]) -> List<List<Item>> {
  has_card = items.any(it => it.part is :card(:minnow | :marlin | :orca | :leviathan))
  var found: List<List<Item>> = [[]]
  for item in items {
    others: List<Part> = match item.part {
      :cooler(own) if not kept.has(:cooler(own)) =>
        Cooler.all.filter(it => it != own).map(it => Part.cooler(it))
      :processor(own) if not kept.has(:processor(own)) and (has_card or not own.has_graphics) =>
        Processor.all.filter(it => it.cores > own.cores).map(it => Part.processor(it))
      else => []
    }

    choices = [item] + others.map(part => Item { part })
    found = found.flat_map(start => choices.map(choice => start + [choice]))
  }

  found
}

fn check(build: Build, kept: [Piece]) {
  (chassis, items) = (build.machine.chassis, build.items())
  rivals = every_plan(chassis, items, kept)
  is_fine =
    build.bench.is_empty() and has_no_flag(build.machine) and not is_overloaded(build.machine)
  found = answer(build, kept)
  expect (found is :nothing_to_mend) == is_fine
  if found is :plans(fewest, lowest) {
    (first, second) = (checked(fewest, build, rivals), checked(lowest, build, rivals))
    expect rivals.all(it => (first.swaps, first.price) <= (it.swaps, it.price))
    expect rivals.all(it => (second.price, second.swaps) <= (it.price, it.swaps))
    expect (fewest == lowest) == ((first.swaps, first.price) == (second.swaps, second.price))
  }

  if found is :no_plan(named) {
    expect rivals.is_empty()
    spare = items.filter(item => {
      item.part is :memory(_) | :card(_) | :drive(_)
        and not every_plan(chassis, items.filter(it => it != item), kept).is_empty()
    })

    expect named == all_parts.filter(part => spare.any(item => item.part == part))
  }
}

// Checks a plan, and finds it among the model's.
fn checked(plan: Plan, before: Build, rivals: [Rival]) -> Rival {
  machine = plan.build.machine
  same = rivals.first_where(it => it.chassis == machine.chassis and it.items == plan.build.items())
    else panic("that plan isn't allowed")
  expect plan.build.bench.is_empty() and has_no_flag(machine) and not is_overloaded(machine)
  expect plan.total == same.price and plan.total == total(shopping_list(plan.build))
  expect kit_of(before).swaps_to(plan.kit).size == same.swaps
  expect not has_needless_move(before.machine, machine)
  expect build_code.read(build_code.write(plan.build)) == plan.build
  same
}

test "the answer agrees with the model" (seed: u32, ticks: (u8, u8)) {
  set_time_limit(5m)
  build = scattered(seed, most: 12)
  pieces = kit_of(build).pieces()
  check(build, [])
  check(build, [ticks.0, ticks.1].map(at => pieces[at % pieces.size]))
}

test "it agrees on each example, under every set of ticks" {
  set_time_limit(5m)
  build = each(Example.all).build()
  var sets: List<List<Piece>> = [[]]
  for piece in kit_of(build).pieces() { sets += sets.map(it => it + [piece]) }
  for kept in sets { check(build, kept) }
}
