// Looks for a single move that mends a problem and leaves the build better as a whole.
import ../catalog/sockets { Socket }
import ../rules/build { Build }
import ../rules/flags { Limit, flags_on, is_overloaded, speed_of }
import ../rules/machine { Item, Machine }
import ../rules/seating { loss }
import ../rules/split { split_cap }
import ./places { destinations }

// `is_second_choice` settles a tie between two moves that leave the same trouble.
pub data Fix { item: Item, to: Socket, after: Build, is_second_choice: Bool }

pub fn Fix.cost(self) -> ((Int, Int, Int), Bool) { (@after.trouble(), @is_second_choice) }

// Either the flagged part or its culprit may move, but no part may be put on the bench.
pub fn fix_flag(build: Build, flag: Limit) -> Fix? {
  // A running graphics card is never switched off. Nor is any other part, unless a graphics card
  // that was off comes on.
  claim every one in build.machine.seated {
    if result is some(fix) and not speed_of(build.machine, one).is_off() {
      runs_in(fix.after.machine, one.item)
        or (not one.item.part.is_graphics() and revives_graphics(build.machine, fix.after.machine))
    }
  }

  // An overload would switch them all off.
  claim if result is some(fix) and is_overloaded(fix.after.machine) { is_overloaded(build.machine) }

  movers = [some(flag.item), flag.cause.item()].filter_map(it => it)
  is_split = split_cap(build.machine, flag.socket) is not none
  best_move(build, movers, prefers_empty: is_split, fix => {
    // Leaving a split sheds the processor's flag, even for a socket that's just as slow.
    if is_split and loss(fix.after.machine) >= loss(build.machine) { return false }

    ends_flag(fix, flag) and is_better_off(flag.item, build.machine, fix.after.machine)
  })
}

spec fn runs_in(machine: Machine, item: Item) -> Bool {
  any one in machine.seated { one.item == item and not speed_of(machine, one).is_off() }
}

spec fn revives_graphics(before: Machine, after: Machine) -> Bool {
  any one in before.seated {
    one.item.part.is_graphics() and speed_of(before, one).is_off() and runs_in(after, one.item)
  }
}

fn ends_flag(fix: Fix, flag: Limit) -> Bool {
  // Sticks stop taking turns once one crosses over, though the slower still sets the pace. Taking
  // the other's slot would push that one across, but reads as if it mended nothing.
  if flag.cause is :one_channel(_) { return fix.to.channel() != flag.socket.channel() }
  fix.after.machine.find(flag.item) is some(one)
    and flags_on(fix.after.machine, one).all(it => it.cause.item() != flag.cause.item())
}

// Being rid of one culprit is no use if another takes its place. But where two each hold a part to
// the same speed, it's a start.
fn is_better_off(item: Item, before: Machine, after: Machine) -> Bool {
  (some(was), some(now)) = (before.find(item), after.find(item)) else return false
  (old_speed, new_speed) = (speed_of(before, was).total(), speed_of(after, now).total())
  has_fewer_flags = flags_on(after, now).size < flags_on(before, was).size
  new_speed > old_speed or (new_speed > 0 and new_speed == old_speed and has_fewer_flags)
}

// The part itself takes a seat, and pushes others along.
pub fn fix_benched(build: Build, item: Item) -> Fix? {
  best_move(build, [item], fix => not fix.after.bench.has(item))
}

// Of equally good moves this takes the first, or if it `prefers_empty`, the first to an empty
// socket.
fn best_move(
  build: Build,
  movers: [Item],
  prefers_empty: Bool = false,
  is_mended: fn(Fix) -> Bool,
) -> Fix? {
  var best: Fix? = none, least = (build.trouble(), false)
  for item in movers {
    for spot in destinations(build.machine, item) {
      after = build.after(:move(item, spot.socket)) catch _ { continue }
      is_second_choice = prefers_empty and not build.machine.is_free(spot)
      fix = Fix { item, to: spot.socket, after, is_second_choice }
      if is_mended(fix) and fix.after.bench.all(it => build.bench.has(it)) and fix.cost() < least {
        least = fix.cost()
        best = fix
      }
    }
  }

  best
}
