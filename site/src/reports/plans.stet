// Plans that mend a whole build, by swapping some of its kit and arranging every part afresh.
import ../catalog/parts { Part, all_parts }
import ../rules/arranging { arrange, is_arrangement }
import ../rules/build { Build }
import ../rules/flags { flags_on }
import ../rules/kits { Kit, Piece, allowed_kits, is_allowed, kit_of, swap_count, with_kit }
import ../rules/machine { Item, Machine }
import ../rules/power { demand, is_overloaded, rated_watts }
import ./prices { price_of, total_with }
import ./shopping { shopping_list, total }

pub data Plan { kit: Kit, total: Int, build: Build }

pub type Measure = fewest_swaps | lowest_price

pub type Answer =
  | nothing_to_mend
  | plans(fewest_swaps: Plan, lowest_price: Plan)
  | no_plan(leave_out: List<Part>)

// A plan seats every part, with an allowed kit and no flag. Any arrangement counts.
pub spec fn is_plan(plan: Plan, own: Kit, items: [Item], kept: [Piece]) -> Bool {
  is_allowed(plan.kit, own, items, kept)
    and plan.build.bench.is_empty()
    and is_arrangement(plan.build.machine, plan.kit.chassis, with_kit(items, plan.kit))
    and plan.total == price_of(plan.kit.chassis, with_kit(items, plan.kit))
}

spec fn has_plan(own: Kit, items: [Item], kept: [Piece]) -> Bool {
  any plan: Plan { is_plan(plan, own, items, kept) }
}

spec fn beats(rival: Plan, plan: Plan, own: Kit, measure: Measure) -> Bool {
  (theirs, ours) = (swap_count(own, rival.kit), swap_count(own, plan.kit))
  match measure {
    :fewest_swaps => theirs < ours or (theirs == ours and rival.total < plan.total)
    :lowest_price => rival.total < plan.total or (rival.total == plan.total and theirs < ours)
  }
}

spec fn is_best(plan: Plan, own: Kit, items: [Item], kept: [Piece], measure: Measure) -> Bool {
  is_plan(plan, own, items, kept)
    and (every rival: Plan {
      not (is_plan(rival, own, items, kept) and beats(rival, plan, own, measure))
    })
}

// Whether this is a model of card, drive or stick of which leaving out one would allow a plan.
spec fn is_way_out(part: Part, own: Kit, items: [Item], kept: [Piece]) -> Bool {
  part is :card(_) | :drive(_) | :memory(_)
    and items.find_where(item => item.part == part) is some(at)
    and has_plan(own, items.without(at), kept)
}

pub fn has_problem(build: Build) -> Bool {
  machine = build.machine
  not build.bench.is_empty()
    or is_overloaded(machine)
    or machine.seated.any(one => not flags_on(machine, one).is_empty())
}

pub fn answer(build: Build, kept: [Piece]) -> Answer {
  spec kit = kit_of(build)
  spec parts = build.items()
  claim (result is :nothing_to_mend) == not has_problem(build)
  claim if result is :plans(fewest, lowest) {
    is_best(fewest, kit, parts, kept, :fewest_swaps)
      and is_best(lowest, kit, parts, kept, :lowest_price)
  }

  claim if result is :no_plan(named) {
    not has_plan(kit, parts, kept)
      and (every part: Part { named.has(part) == is_way_out(part, kit, parts, kept) })
  }

  if not has_problem(build) { return :nothing_to_mend }
  (own, items, before) = (kit_of(build), build.items(), build.machine)
  first = best_plan(own, items, kept, before, :fewest_swaps)
    else return :no_plan(ways_out(own, items, kept, before))
  second = best_plan(own, items, kept, before, :lowest_price) else panic("a plan was lost")
  :plans(first, second)
}

// Ties go by the catalog's order, so a plan that's best by both measures is found by both.
fn best_plan(own: Kit, items: [Item], kept: [Piece], before: Machine, measure: Measure) -> Plan? {
  claim if result is some(plan) {
    is_best(plan, own, items, kept, measure)
  } else {
    not has_plan(own, items, kept)
  }

  ranked = ranked_kits(own, items, kept, measure)
  for at, entry in ranked {
    invariant every rival: Plan {
      if is_plan(rival, own, items, kept) {
        every tried in 0..at { ranked[tried].kit != rival.kit }
      }
    }

    machine = arrange(entry.kit.chassis, entry.kit.fitted(items), before) else continue
    return Plan { kit: entry.kit, total: entry.total, build: Build { machine } }
  }

  none
}

data Ranked { kit: Kit, swaps: Int, total: Int }

// Less is better.
table Ranked.rank(self, measure: Measure) -> (Int, Int) {
  _ | :fewest_swaps => (@swaps, @total)
  _ | :lowest_price => (@total, @swaps)
}

fn ranked_kits(own: Kit, items: [Item], kept: [Piece], measure: Measure) -> List<Ranked> {
  claim every kit: Kit {
    if is_allowed(kit, own, items, kept) {
      any it in result { it.kit == kit }
    }
  }

  claim every it in result {
    is_allowed(it.kit, own, items, kept)
      and it.swaps == swap_count(own, it.kit)
      and it.total == price_of(it.kit.chassis, with_kit(items, it.kit))
  }

  claim every j in 0..result.size, i in 0..j { result[i].rank(measure) <= result[j].rank(measure) }

  priced = allowed_kits(own, items, kept).map(kit => Ranked {
    kit,
    swaps: own.swaps_to(kit).size,
    total: total_with(kit.chassis, kit.fitted(items)),
  })

  priced.sorted_by(it => it.rank(measure))
}

fn ways_out(own: Kit, items: [Item], kept: [Piece], before: Machine) -> List<Part> {
  claim every part: Part { result.has(part) == is_way_out(part, own, items, kept) }

  all_parts.filter(part => works_without(part, own, items, kept, before))
}

// A build that's left with no problem is its own plan, so that counts too.
fn works_without(part: Part, own: Kit, items: [Item], kept: [Piece], before: Machine) -> Bool {
  claim result == is_way_out(part, own, items, kept)

  if part is :processor(_) | :cooler(_) { return false }
  at = items.find_where(item => item.part == part) else return false
  best_plan(own, items[..at] + items[at + 1..], kept, before, :fewest_swaps) is not none
}

// Whoever uses a plan pays the total that it showed, has no problem left, and loses no stick, card,
// drive or ticked part.
pub proof fn a_plan_keeps_its_word(plan: Plan, own: Kit, items: [Item], kept: [Piece]) {
  require is_plan(plan, own, items, kept)

  spec machine = plan.build.machine
  claim total(shopping_list(plan.build)) == plan.total
  claim plan.build.bench.is_empty() and demand(machine) <= machine.chassis.supply.watts
  claim every one in machine.seated { flags_on(machine, one).is_empty() }
  claim machine.seated.size == items.size
  claim every item in items {
    if is_to_stay(item, own, kept) {
      any one in machine.seated { one.item == item }
    }
  }

  claim if kept.has(:case(own.chassis.case)) { machine.chassis.case == own.chassis.case }
  claim if kept.has(:board(own.chassis.board)) { machine.chassis.board == own.chassis.board }
  claim if kept.has(:supply(own.chassis.supply)) { machine.chassis.supply == own.chassis.supply }

  (seated, fitted) = (machine.seated.map(one => one.item), with_kit(items, plan.kit))
  prove is_permutation(seated, fitted)
  prove demand(machine) == 40 + seated.sum(item => rated_watts(item.part))
}

spec fn is_to_stay(item: Item, own: Kit, kept: [Piece]) -> Bool {
  match item.part {
    :cooler(it) => own.cooler == it and kept.has(:cooler(it))
    :processor(it) => own.processor == it and kept.has(:processor(it))
    else => true
  }
}
