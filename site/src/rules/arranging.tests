import ../catalog/boards { Board }
import ./build { Build }
import ./build_code
import ./helpers { build_from, continent_layouts, memory_layouts, scattered }
import ./slow_model { can_be_arranged, has_needless_move, has_no_flag }

fn arranged(code: Str) -> Text? {
  build = build_from(code)
  build_code.write(Build {
    machine: try arrange(build.machine.chassis, build.items(), build.machine),
  })
}

fn check(build: Build) {
  before = build.machine
  found = arrange(before.chassis, build.items(), before)
  expect (found is not none) == can_be_arranged(before.chassis, build.items())
  after = found else return
  expect after.seated.map(one => one.item) == build.items() and has_no_flag(after)
  expect not has_needless_move(before, after)
  if build.bench.is_empty() and has_no_flag(before) { expect after == before }
}

test "it finds an arrangement just when trying them all does" (seed: u32) {
  set_time_limit(2m)
  var build = scattered(seed)

  // Parts come out until the rest can be arranged, so the last two builds are both close calls.
  loop {
    check(build)
    if arrange(build.machine.chassis, build.items(), build.machine) is not none { return }
    build.remove(build.items()[seed % build.items().size])
  }
}

test "it agrees on every way to fill a board's memory slots" {
  set_time_limit(2m)
  for machine in memory_layouts(each(Board.all)) { check(Build { machine }) }
}

test "it agrees on every way to fill a split" {
  set_time_limit(2m)
  for machine in continent_layouts() { check(Build { machine }) }
}

test "two parts may share an Ember's split, but not three" {
  two = "lighthouse.continent.dynamo_ember.1_hare.1_hare.2_hare.3_pigeon.1.slot1"
  expect arranged(two)?.contains("pigeon.1.slot1") == true
  expect arranged("{two}_pigeon.2")?.contains("pigeon.2.slot2") == true
  expect arranged("{two}_pigeon.2_pigeon.3") is none
  expect arranged("{two}_pigeon.2_pigeon.3".replace("ember", "blaze")) is not none
}

test "two cables move before one part does" {
  start = "townhouse.mainland.dynamo_hare.1.m2b"
  expect arranged("{start}_satchel.1.bay1.sata1.power3_satchel.2.bay2.sata2.power2")
    == "{start}_satchel.1.bay1.sata3.power3_satchel.2.bay2.sata4.power2"
}
