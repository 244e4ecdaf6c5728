import random
import ../catalog/parts { all_parts }
import ../rules/helpers { Step, built, continent, crowded_then, scattered, take_step }

test "no build's list leaves out a part, or names one plug or port twice" (steps: List<Step>) {
  build = crowded_then(steps)
  lines = shopping_list(build)
  cables = lines.flat_map(line => line.cables)
  for item in build.items() {
    count = build.machine.seated.count(one => one.item.part == item.part)
    is_shared = count > 1 and not build.bench.has(item)
    title = if is_shared { "{count} × {item.part.facts().title}" } else { item.title() }
    expect lines.count(line => line.title() == title) == 1
  }

  expect cables.size == 2 + build.machine.seated.sum(one => one.item.part.hookup_kinds().size)
  expect Set.of(cables.map(cable => cable.cut_text(": ").1 else cable)).size == cables.size
}

// The entries for the seated parts and their SATA cables, worked out a socket at a time.
fn slow_entries(machine: Machine) -> List<Text> {
  var entries = List<Text>(), done = List<Part>()
  for kind in ["processor", "memory", "cooler", "drive", "card"] {
    seated = Socket.all.flat_map(socket => {
      machine.seated.filter(one => one.seat.socket == socket and one.item.part.name == kind)
    })

    for one in seated {
      if done.has(one.item.part) { continue }
      done.push(one.item.part)
      entries.push(slow_entry(machine, seated.filter(other => other.item.part == one.item.part)))
    }

    in_bays = seated.filter(one => one.seat.socket.kind == :bay)
    if not in_bays.is_empty() { entries.push(slow_cable_entry(in_bays)) }
  }

  entries
}

fn slow_entry(machine: Machine, alike: [Seated]) -> Text {
  (count, facts) = (alike.size, alike[0].item.part.facts())
  var text = if count == 1 {
    "\n{alike[0].item.title()} ({facts.noun}): {dollars(facts.price)}\n"
  } else {
    "\n{count} × {facts.title} ({facts.noun}): "
      + "{dollars(count * facts.price)} ({dollars(facts.price)} each)\n"
  }

  text.add("  Where: {listed(alike.map(one => one.seat.socket.label))}\n")
  var warnings = ""
  for one in alike {
    socket = if count == 1 { "" } else { "{one.seat.socket.label}: " }
    for spot in one.hookups { text.add("  {socket}{cable_text(one, spot.socket)}\n") }
    if flags_on(machine, one).is_empty() { continue }
    warnings.add("  Warning: {socket}It {condition(machine, one)}.")
    for flag in flags_on(machine, one) { warnings.add(" {culprit(machine, flag)} {deed(flag)}") }
    warnings.add("\n")
  }

  text + warnings
}

fn slow_cable_entry(drives: [Seated]) -> Text {
  runs = listed(drives.map(one => "{one.hookups[0].socket.label} to {one.seat.socket.label}"))
  heading = if drives is [only] {
    "SATA data cable (for {only.item.title()}): $4"
  } else {
    "{drives.size} × SATA data cable (for the drives in bays): ${4 * drives.size} ($4 each)"
  }

  "\n{heading}\n  Where: {runs}\n"
}

fn expect_slow_list(build: Build) {
  lines = shopping_list(build)
  expect lines[3..lines.size - build.bench.size].map(line_text) == slow_entries(build.machine)

  // The page tells its rows apart by these.
  expect Set.of(lines.map(line => "{line.title()} {line.noun}")).size == lines.size
}

test "a build with parts anywhere is listed as a slow model lists it" (seed: u32) {
  expect_slow_list(scattered(seed, most: 30))
}

test "so is a build with several each of a few models" (seed: u32, steps: List<Step>) {
  var rng = random.new(seed)
  models = List.filled_by(4, _ => all_parts[rng.below(all_parts.size)])
  var build = built(continent, List.filled_by(12, _ => models[rng.below(models.size)]))
  for step in steps { take_step(edit build, step) }
  expect_slow_list(build)
}
