// Tells what a change does, by comparing the builds before and after it. The page uses this both to
// warn of a change and to report it, so the two always agree.
import ../catalog/sockets { Socket }
import ../rules/build { Build }
import ../rules/chassis { Chassis }
import ../rules/flags { flags_on, speed_of }
import ../rules/machine { Item, Machine, Seated }
import ../rules/power { is_overloaded }
import ./findings { is_uncooled, tone_of }
import ./lanes { switched_off }
import ./places { why_benched }
import ./words { Remark, culprit, distinct, listed }

// Sentences that begin with the `subject` call it "It".
pub fn effects(before: Build, after: Build, subject: Item? = none) -> List<Remark> {
  var remarks = chassis_effects(before.machine.chassis, after.machine.chassis)
  for item in after.items().sorted_by(item => (item != subject, before.items().has(item))) {
    name = if item == subject { "It" } else { item.title() }
    if after.machine.find(item) is some(now) {
      remarks += seated_effects(before.machine, after.machine, now, name)
    } else if not before.bench.has(item) {
      remarks.push(Remark { tone: :off, text: "{name} can't be seated, and waits on the bench." })
      if item == subject { remarks.push(plain(why_benched(after.machine, item.part))) }
    }
  }

  remarks += machine_effects(before.machine, after.machine)
  gone = before.items().filter(item => not after.items().has(item))
  removals = gone.map(item => plain("{item.title()} comes out."))

  // "It" would be misread after another part's name.
  if subject is none { removals + remarks } else { remarks + removals }
}

fn plain(text: Str) -> Remark { Remark { tone: :plain, text } }

fn chassis_effects(before: Chassis, after: Chassis) -> List<Remark> {
  swaps = [
    ("case", before.case.title, after.case.title),
    ("board", before.board.title, after.board.title),
    ("supply", before.supply.title, after.supply.title),
  ]
  swaps.filter_map(((noun, was, now)) => if was == now {
    none
  } else {
    plain("The {noun} changes to {now}.")
  })
}

fn seated_effects(before: Machine, after: Machine, now: Seated, name: Str) -> List<Remark> {
  var remarks = List<Remark>()
  was = before.find(now.item)
  has_moved = was?.place() != now.place()

  // On a new board nearly everything moves, which would drown out what matters.
  if has_moved and (was is none or before.chassis.board == after.chassis.board) {
    remarks.push(plain("{name} {if was is none { "goes in" } else { "moves to" }} {now.place()}."))
  }

  if is_uncooled(after, now.item.part) {
    if not is_uncooled(before, now.item.part) {
      remarks.push(Remark { tone: :off, text: "{name} is left with no cooler." })
    }

    return remarks
  }

  (speed, culprits) = (speed_of(after, now), culprits_of(after, now))
  is_as_before = match was {
    some(one) =>
      speed_of(before, one) == speed and culprits_of(before, one).sorted() == culprits.sorted()
    none => true
  }

  // If a part is held back in its new place, that's news even if it was in its old one.
  if not is_as_before or (has_moved and not culprits.is_empty()) {
    tone = tone_of(after, now)
    remarks.push(Remark {
      tone,
      text: match tone {
        :off => "{name} is switched off by {listed(culprits)}."
        :slow => "{name} is slowed by {listed(culprits)}."
        else => "{name} is back to full speed."
      },
    })
  }

  remarks
}

// For a part that's switched off, this leaves out those that would only have slowed it.
fn culprits_of(machine: Machine, one: Seated) -> List<Text> {
  is_off = speed_of(machine, one).is_off()
  flags = flags_on(machine, one).filter(flag => flag.cap.is_off() == is_off)
  distinct(flags.map(flag => culprit(machine, flag)))
}

fn machine_effects(before: Machine, after: Machine) -> List<Remark> {
  var remarks = List<Remark>()
  if newly(covered(before), covered(after)) is some(names) {
    remarks.push(plain("Covers {names}."))
  }

  empty = switched_off(after).filter(socket => after.holder_of(socket) is none)
  if newly(switched_off(before), empty) is some(names) {
    remarks.push(plain("Switches off the empty {names}."))
  }

  if is_overloaded(after)
      and (not is_overloaded(before) or before.chassis.supply != after.chassis.supply) {
    remarks.push(Remark { tone: :off, text: "{after.chassis.supply.title} is overloaded." })
  } else if is_overloaded(before) and not is_overloaded(after) {
    remarks.push(Remark { tone: :good, text: "There's enough power again." })
  }

  remarks
}

fn covered(machine: Machine) -> List<Socket> {
  machine.spots.filter(spot => machine.cover_of(spot) is not none).map(spot => spot.socket)
}

fn newly(before: [Socket], after: [Socket]) -> Text? {
  added = after.filter(socket => not before.has(socket))
  if added.is_empty() { none } else { listed(added.map(socket => "{socket.label}")) }
}
