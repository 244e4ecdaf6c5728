// All that the checkup says of a build. It's worked out here, where it can be proved, and the panel
// only loops over it.
import ../catalog/speed { Speed }
import ../rules/build { Build }
import ../rules/flags { flags_on, split_hides_no_share }
import ../rules/machine { Item, Machine, Seated }
import ../rules/power { demand, is_overloaded, watts_drawn }
import ./essentials { is_complete, missing }
import ./findings { Finding, condition, findings, tone_of }
import ./places { why_benched }
import ./words { Tone, culprit, deed, listed }

pub type Topic = overload | flagged(Finding) | benched(Item) | unfinished | ready

pub table Topic.item(self) -> Item? {
  :flagged(finding) => finding.item
  :benched(item)    => item
  else              => none
}

// A sentence, in two halves.
pub data Blame { culprit: Text, deed: Text }

pub data Notice {
  topic: Topic,
  tone: Tone,
  headline: Text,
  blames: List<Blame> = [],
  detail: Text? = none,
}

pub fn notices(build: Build) -> List<Notice> {
  spec machine = build.machine

  // Every problem has its notice.
  claim every one in machine.seated {
    flags_on(machine, one).is_empty()
      or (any notice in result { tells_flags(notice, machine, one) })
  }

  claim if demand(machine) > machine.chassis.supply.watts {
    any notice in result { tells_overload(notice, machine) }
  }

  claim every item in build.bench {
    any notice in result { tells_benched(notice, item) }
  }

  claim is_complete(machine) or (any notice in result { notice.topic is :unfinished })

  // There are no false alarms.
  claim every notice in result { is_true(notice, build) }

  // The good news comes just when it's true, and then it comes alone.
  claim (any notice in result { notice.headline == "Ready to build" }) == is_ready(build)
  claim if is_ready(build) { result.size == 1 }

  found = power_notices(build.machine)
    + flag_notices(build.machine)
    + build.bench.map(item => bench_notice(build.machine, item))
    + missing_notices(build.machine)

  // No problem reads as the good news, and any problem keeps the build from being ready.
  prove every notice in found { notice.headline != "Ready to build" and not is_ready(build) }

  // So the first one settles it.
  prove found.is_empty() or (found.has(found[0]) and not is_ready(build))

  if not found.is_empty() { return found }
  [
    Notice {
      topic: :ready,
      tone: :good,
      headline: "Ready to build",
      detail: "Every part has room, power and its full speed.",
    },
  ]
}

spec fn is_ready(build: Build) -> Bool {
  is_complete(build.machine)
    and build.bench.is_empty()
    and demand(build.machine) <= build.machine.chassis.supply.watts
    and (every one in build.machine.seated { flags_on(build.machine, one).is_empty() })
}

// Nobody who's told "Ready to build" buys a part that's held back. This is said from the catalog
// alone, so it doesn't depend on what counts as a flag.
pub proof fn ready_means_full_speed(build: Build, one: Seated, other: Seated) {
  spec machine = build.machine

  require notices(build) returns _
  require notices(build).any(notice => notice.headline == "Ready to build")
  require build.machine.seated.has(one) and build.machine.seated.has(other)
  require flags_on(build.machine, one) returns _

  claim every spot in one.spots() {
    if spot.wiring is some(wiring) { is_enough(wiring, one) }
  }

  claim every share in machine.chassis.board.shares() {
    if other.uses(share.filled) and one.uses(share.affected) { is_enough(share.cap, one) }
  }

  claim if other.item.part is :processor(chip) and one.seat.is_direct { is_enough(chip.lanes, one) }
  claim if (one.item.part, other.item.part) is (:processor(chip), :cooler(cooler)) {
    chip.watts <= cooler.cools
  }

  claim if (one.item.part, other.item.part) is (:memory(own), :memory(theirs)) {
    own.transfers <= theirs.transfers
  }

  prove flags_on(machine, one).is_empty()
  prove every share in machine.chassis.board.shares() {
    if other.uses(share.filled) and one.uses(share.affected) { is_enough(share.cap, one) }
  } by {
    split_hides_no_share(machine, one, share)
  }
}

spec fn is_enough(link: Speed, one: Seated) -> Bool {
  link.width >= one.item.part.full_speed().width and link.rate >= one.item.part.full_speed().rate
}

spec fn is_true(notice: Notice, build: Build) -> Bool {
  machine = build.machine
  match notice.topic {
    :overload => demand(machine) > machine.chassis.supply.watts and tells_overload(notice, machine)
    :flagged(finding) => machine.seated.has(finding.seated)
      and not flags_on(machine, finding.seated).is_empty()
      and tells_flags(notice, machine, finding.seated)
    :benched(item) => build.bench.has(item) and tells_benched(notice, item)
    :unfinished => not is_complete(machine) and notice.headline == "Not finished yet"
    :ready => is_ready(build)
  }
}

// It names the part and how it's doing, and then the culprit of each of its flags, and no other.
spec fn tells_flags(notice: Notice, machine: Machine, one: Seated) -> Bool {
  opaque

  flags = flags_on(machine, one)
  notice.tone == tone_of(machine, one)
    and notice.headline == "{one.item.title()} {condition(machine, one)}"
    and notice.blames.size == flags.size
    and (every i, flag in flags {
      notice.blames[i].culprit == culprit(machine, flag) and notice.blames[i].deed == deed(flag)
    })
}

spec fn tells_overload(notice: Notice, machine: Machine) -> Bool {
  supply = machine.chassis.supply
  notice.tone == :off
    and notice.headline == "The whole computer would switch off under load"
    and notice.blames is [blame]
    and blame.culprit == supply.title
    and blame.deed == "gives {supply.watts} W, and the parts draw {demand(machine)} W."
}

spec fn tells_benched(notice: Notice, item: Item) -> Bool {
  notice.tone == :off and notice.headline == "{item.title()} is waiting on the bench"
}

fn power_notices(machine: Machine) -> List<Notice> {
  claim result.size == if demand(machine) > machine.chassis.supply.watts { 1 } else { 0 }
  claim every notice in result {
    notice.topic is :overload and tells_overload(notice, machine)
  }

  if not is_overloaded(machine) { return [] }
  supply = machine.chassis.supply
  blame = Blame {
    culprit: supply.title,
    deed: "gives {supply.watts} W, and the parts draw {watts_drawn(machine)} W.",
  }

  headline = "The whole computer would switch off under load"
  [Notice { topic: :overload, tone: :off, headline, blames: [blame] }]
}

fn flag_notices(machine: Machine) -> List<Notice> {
  claim every one in machine.seated {
    flags_on(machine, one).is_empty()
      or (any notice in result { tells_flags(notice, machine, one) })
  }

  claim every notice in result {
    notice.topic is :flagged(finding)
      and machine.seated.has(finding.seated)
      and not flags_on(machine, finding.seated).is_empty()
      and tells_flags(notice, machine, finding.seated)
      and notice.headline != "Ready to build"
  }

  findings(machine).map(finding => flag_notice(machine, finding))
}

fn flag_notice(machine: Machine, finding: Finding) -> Notice {
  claim result.topic == :flagged(finding) and result.headline != "Ready to build"
  claim if finding.item == finding.seated.item
      and finding.flags == flags_on(machine, finding.seated) {
    tells_flags(result, machine, finding.seated)
  }

  Notice {
    topic: :flagged(finding),
    tone: tone_of(machine, finding.seated),
    headline: "{finding.item.title()} {condition(machine, finding.seated)}",
    blames: finding.flags.map(flag => Blame { culprit: culprit(machine, flag), deed: deed(flag) }),
  }
}

fn bench_notice(machine: Machine, item: Item) -> Notice {
  claim result.topic == :benched(item) and tells_benched(result, item)
  claim result.headline != "Ready to build"

  Notice {
    topic: :benched(item),
    tone: :off,
    headline: "{item.title()} is waiting on the bench",
    detail: why_benched(machine, item.part),
  }
}

fn missing_notices(machine: Machine) -> List<Notice> {
  claim result.size == if is_complete(machine) { 0 } else { 1 }
  claim every notice in result {
    notice.topic is :unfinished and notice.headline == "Not finished yet"
  }

  needs = missing(machine)
  if needs.is_empty() { return [] }
  detail = "It still needs {listed(needs)}."
  [Notice { topic: :unfinished, tone: :plain, headline: "Not finished yet", detail }]
}
