import ../catalog/boards { Board }
import ../rules/helpers { continent, memory_layouts, no_trouble, scattered, seat }

test "any two sticks on one channel are each offered a free slot that ends their turns" {
  board = each(Board.harbor, Board.mainland, Board.continent)
  for machine in memory_layouts(board).filter(it => it.seated.size == 2) {
    bare = Build { machine }
    rates = machine.seated.map(one => one.item.part.full_speed().rate)

    // This cooler covers Memory A1.
    for build in [bare, bare.after(:add(:cooler(:gale)))] {
      for flag in build.machine.seated.flat_map(one => flags_on(build.machine, one)) {
        if flag.cause is :slower_stick(_) {
          expect fix_flags(build, [flag]) is none
          continue
        }

        fix = fix_flags(build, [flag]) else panic("no move was offered")
        sticks = fix.after.machine.seated.filter(one => one.item.part is :memory(_))
        expect sticks.map(one => speed_of(fix.after.machine, one).rate)
          == [min(rates[0], rates[1]); 2]
        expect fix.after.bench == [] and build.machine.holder_of(fix.to) is none
      }
    }
  }
}

// Where two culprits each halve a part, moving one of them is progress, though it's no faster yet.
test "an offered move leaves the flagged part running, and faster or with fewer flags" {
  set_time_limit(120s)
  for seed in 0..1000 {
    build = scattered(u32(seed))
    for one in build.machine.seated {
      (flags, speed) = (flags_on(build.machine, one), speed_of(build.machine, one).total())
      for fix in flags.filter_map(flag => fix_flags(build, [flag])) {
        after = fix.after.machine
        now = after.find(one.item) else panic("the part was put on the bench")
        new_speed = speed_of(after, now).total()
        expect new_speed > 0 and new_speed >= speed
        expect new_speed > speed or flags_on(after, now).size < flags.size
      }
    }
  }
}

test "a card that two parts each halve can be mended by two moves" {
  var build = Build(continent)
  seat(edit build.machine, :card(:marlin), [:slot1, :eight1])
  seat(edit build.machine, :card(:lark), [:slot3])
  seat(edit build.machine, :drive(:hare), [:m2b])
  for _ in 0..2 {
    flags = build.machine.seated.flat_map(one => flags_on(build.machine, one))
    build = fix_flags(build, [flags[0]])?.after else panic("no move was offered")
  }

  expect build.trouble() == no_trouble
}

// The speed that the parts of `before` lose in `after`, and their flags. One that's switched off
// counts ten times over, and a graphics card three times.
fn harm_to_seated(before: Build, after: Build) -> (Int, Int) {
  var lost = 0, flags = 0
  for was in before.machine.seated {
    one = after.machine.find(was.item) else panic("a part was put on the bench")
    speed = speed_of(after.machine, one).total()
    percent = if speed == 0 { 1000 } else { 100 - 100 * speed / one.item.part.full_speed().total() }
    lost += if one.item.part.is_graphics() { 3 * percent } else { percent }
    flags += flags_on(after.machine, one).size
  }

  (lost, flags)
}

test "a part on the bench is no reason to offer a flag's move, or to prefer one" {
  set_time_limit(120s)
  for seed in 0..1000 {
    build = scattered(u32(seed))
    alone = Build { machine: build.machine }
    for flag in build.machine.seated.flat_map(one => flags_on(build.machine, one)) {
      fix = fix_flags(build, [flag]) else continue
      expect fix.after == build.after(:move(fix.item, fix.to))
      expect harm_to_seated(build, fix.after) < harm_to_seated(build, build)

      // The move that an empty bench would get is no better, if it still comes out the same.
      usual = fix_flags(alone, [flag]) else continue
      if build.after(:move(usual.item, usual.to)).machine == usual.after.machine {
        expect harm_to_seated(build, fix.after) <= harm_to_seated(build, usual.after)
      }
    }
  }
}

test "a part's move is the best of those for each of its flags" {
  set_time_limit(120s)
  for seed in 0..500 {
    build = scattered(u32(seed))
    for one in build.machine.seated {
      flags = flags_on(build.machine, one)
      singles = flags.filter_map(flag => fix_flags(build, [flag]))
      match fix_flags(build, flags) {
        some(fix) => expect singles.has(fix) and singles.all(it => fix.trouble <= it.trouble)
        none => expect singles.is_empty()
      }
    }
  }
}
