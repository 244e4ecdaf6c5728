// Puts plans into words, so that the panel only loops over them.
import ../catalog/parts { Part }
import ../rules/build { Build }
import ../rules/kits { Piece, kit_of }
import ../rules/machine { Item, Seated }
import ../rules/power { watts_drawn }
import ./findings { is_uncooled }
import ./plans { Answer, Plan }
import ./prices { price_with_cables }
import ./words { dollars, listed }

pub fn titled_plans(answer: Answer) -> List<(Text, Plan)> {
  :plans(fewest, lowest) = answer else return []
  if fewest == lowest { return [("Fewest swaps and lowest price", fewest)] }
  [("Fewest swaps", fewest), ("Lowest price", lowest)]
}

// The sentences above the plans, or in place of them.
pub fn summary(answer: Answer, kept: [Piece]) -> List<Text> {
  match answer {
    :nothing_to_mend => ["This build has nothing left to mend."]
    :plans(fewest, lowest) if fewest == lowest => [
      "One plan has both the fewest swaps and the lowest price. It {outcome(fewest)}",
    ]
    :plans(fewest, _) => ["Here are two plans. Each {outcome(fewest)}"]
    :no_plan(leave_out) => [
      "There's no plan that makes all of these parts work together.",
      way_out(leave_out),
    ] + ticks(kept)
  }
}

// No plan adds a cooler, so this is the same for every plan of one build.
fn outcome(plan: Plan) -> Text {
  machine = plan.build.machine
  if machine.seated.any(one => is_uncooled(machine, one.item.part)) {
    "seats every part, with enough power. The processor can't run until it has a cooler."
  } else {
    "seats every part, at its full speed and with enough power."
  }
}

fn way_out(models: [Part]) -> Text {
  match models.map(model => "{model.facts().title}") {
    [] => "Leaving out one part isn't enough."
    [only] => "Leaving out one {only} would be enough."
    titles => "Leaving out any one of these would be enough: {listed(titles)}."
  }
}

fn ticks(kept: [Piece]) -> List<Text> {
  if kept.is_empty() { return [] }
  names = listed(kept.map(piece => "{piece.title()}"))
  (verb, them) = if kept.size == 1 { ("is", "it") } else { ("are", "them") }
  ["{names} {verb} ticked to keep, so no plan may swap {them}."]
}

pub data Figure { key label: Text, value: Text }

// What takes the list's total to the plan's.
pub fn costs(before: Build, plan: Plan) -> List<Figure> {
  var found = kit_of(before).swaps_to(plan.kit).map(swap => Figure {
    label: "{swap.from.title()} to {swap.to.title()}",
    value: difference(swap.to.price() - swap.from.price()),
  })

  if found.is_empty() {
    found.push(Figure { label: "No swaps", value: difference(0) })
  }

  if not before.bench.is_empty() { found.push(bench_cost(before.bench)) }
  found
}

fn bench_cost(bench: [Item]) -> Figure {
  count = bench.count(item => item.part.hookup_kinds().has(:sata))
  cables = if count == 0 { "" } else { ", with {count.with_noun("SATA cable", "SATA cables")}" }
  Figure {
    label: "From the bench: {listed(bench.map(item => item.title()))}{cables}",
    value: difference(bench.sum(item => price_with_cables(item.part))),
  }
}

fn difference(amount: Int) -> Text {
  sign = if amount < 0 { "−" } else if amount > 0 { "+" } else { "" }
  "{sign}{dollars(amount.abs())}"
}

pub fn totals(plan: Plan) -> List<Figure> {
  [
    Figure { label: "New total", value: dollars(plan.total) },
    Figure { label: "Draw", value: "{watts_drawn(plan.build.machine)} W" },
  ]
}

// Where each moved or newly seated part goes, and each moved cable.
pub fn moves(before: Build, plan: Plan) -> List<Text> {
  plan.build.machine.seated.flat_map(now => match before.machine.find(now.item) {
    some(was) => moves_of(was, now)
    none => [arrival(now)]
  })
}

fn moves_of(was: Seated, now: Seated) -> List<Text> {
  (name, had) = (now.item.title(), was.sockets())
  var found = List<Text>()
  for at, socket in now.sockets() {
    what = if at == 0 { name } else { "{name}'s cable" }
    if socket != had[at] {
      found.push("{what} moves from {had[at].label} to {socket.label}.")
    }
  }

  found
}

// A pump can only go on the processor, so that goes without saying.
fn arrival(now: Seated) -> Text {
  ends = now.hookups.filter(spot => spot.socket != :mount).map(spot => "{spot.socket.label}")
  cables = if ends.is_empty() { "" } else { ", and connects to {listed(ends)}" }
  "{now.item.title()} goes in {now.seat.socket.label}{cables}."
}

// What becomes of the parts that `moves` doesn't name, if there are any.
pub fn the_rest(before: Build, plan: Plan) -> Text? {
  (was, now) = (before.machine, plan.build.machine)
  if now.seated.all(one => was.find(one.item)?.seat.socket != one.seat.socket) { return none }
  if (was.chassis.case, was.chassis.board) == (now.chassis.case, now.chassis.board) {
    "Everything else stays where it is."
  } else {
    "Everything else goes in the socket of the same name as now."
  }
}
