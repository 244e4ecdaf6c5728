// Plans that mend a whole build, by swapping some of its kit and arranging every part afresh.
import ../catalog/parts { Part, all_parts }
import ../rules/arranging { arrange }
import ../rules/build { Build }
import ../rules/flags { flags_on, is_overloaded }
import ../rules/kits { Kit, Piece, allowed_kits, kit_of }
import ./shopping { total_with }

pub data Plan { kit: Kit, total: Int, build: Build }

pub type Measure = fewest_swaps | lowest_price

pub type Answer =
  | nothing_to_mend
  | plans(fewest_swaps: Plan, lowest_price: Plan)
  | no_plan(leave_out: List<Part>)

pub fn has_problem(build: Build) -> Bool {
  machine = build.machine
  not build.bench.is_empty()
    or is_overloaded(machine)
    or machine.seated.any(one => not flags_on(machine, one).is_empty())
}

pub fn answer(build: Build, kept: [Piece]) -> Answer {
  if not has_problem(build) { return :nothing_to_mend }
  fewest = best_plan(build, kept, :fewest_swaps) else return :no_plan(ways_out(build, kept))
  lowest = best_plan(build, kept, :lowest_price) else panic("a plan was lost")
  :plans(fewest, lowest)
}

// Ties go by the catalog's order, so a plan that's best by both measures is found by both.
fn best_plan(build: Build, kept: [Piece], measure: Measure) -> Plan? {
  (own, items) = (kit_of(build), build.items())
  var ranked = allowed_kits(build, kept).map(kit => {
    (rank(measure, own.swaps_to(kit).size, total_with(kit.chassis, kit.fitted(items))), kit)
  })

  ranked.sort_by(entry => entry.0)
  for entry in ranked {
    if plan_with(build, entry.1) is some(plan) { return plan }
  }

  none
}

// Less is better.
table rank(measure: Measure, swaps: Int, total: Int) -> (Int, Int) {
  :fewest_swaps | _ | _ => (swaps, total)
  :lowest_price | _ | _ => (total, swaps)
}

fn plan_with(build: Build, kit: Kit) -> Plan? {
  items = kit.fitted(build.items())
  machine = try arrange(kit.chassis, items, build.machine)
  Plan { kit, total: total_with(kit.chassis, items), build: Build { machine } }
}

// The models of which leaving out one would allow a plan. A build that's left with no problem is
// its own plan, so that counts too.
fn ways_out(build: Build, kept: [Piece]) -> List<Part> {
  all_parts.filter(part => {
    if part is :processor(_) | :cooler(_) { return false }
    item = build.items().first_where(it => it.part == part) else return false
    var rest = copy build
    rest.take_out(item)
    best_plan(rest, kept, :fewest_swaps) is not none
  })
}
