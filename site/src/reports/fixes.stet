// Looks for a single move that mends a problem and leaves the build better as a whole.
import ../catalog/sockets { Socket }
import ../rules/build { Build, Trouble }
import ../rules/flags { Limit, flags_on, speed_of }
import ../rules/machine { Item, Machine }
import ../rules/power { is_overloaded }
import ../rules/seating { loss }
import ../rules/split { split_cap }
import ./places { destinations }

// `is_second_choice` settles a tie between two moves that leave the same `trouble`.
pub data Fix { item: Item, to: Socket, after: Build, trouble: Trouble, is_second_choice: Bool }

pub fn Fix.cost(self) -> (Trouble, Bool) { (@trouble, @is_second_choice) }

// Either the flagged part or its culprit may move, but no part may be put on the bench.
pub fn fix_flag(build: Build, flag: Limit) -> Fix? {
  // A running graphics card is never switched off. Nor is any other part, unless a graphics card
  // that was off comes on.
  claim every one in build.machine.seated {
    if result is some(fix) and not speed_of(build.machine, one).is_off() {
      runs_in(fix.after.machine, one.item)
        or (not one.item.part.is_graphics() and revives_graphics(build.machine, fix.after.machine))
    }
  }

  // An overload would switch them all off.
  claim if result is some(fix) and is_overloaded(fix.after.machine) { is_overloaded(build.machine) }

  before = build.machine
  movers = [some(flag.item), flag.cause.item()].filter_map(it => it)
  is_split = split_cap(before, flag.socket) is not none

  // Seating a part from the bench is no reason for a move.
  judged = before.seated.map(one => one.item)
  fixes = better_moves(build, movers, judged, prefers_empty: is_split).filter(fix => {
    // Leaving a split sheds the processor's flag, even for a socket that's just as slow.
    if is_split and fix.trouble.loss >= loss(before) { return false }
    ends_flag(fix, flag) and is_better_off(flag.item, before, fix.after.machine)
  })

  fixes.filter(fix => is_safe(before, fix.after.machine)).min_by(fix => fix.cost())
}

// Whether every running part goes on running. A computer is no use without a picture, so a graphics
// card that comes on is worth the loss of any other kind of part.
fn is_safe(before: Machine, after: Machine) -> Bool {
  if is_overloaded(after) and not is_overloaded(before) { return false }
  gains_graphics = before.seated.any(
    one => one.item.part.is_graphics() and speed_of(before, one).is_off() and runs(after, one.item)
  )
  before.seated.all(one => {
    speed_of(before, one).is_off()
      or runs(after, one.item)
      or (gains_graphics and not one.item.part.is_graphics())
  })
}

fn runs(machine: Machine, item: Item) -> Bool {
  machine.find(item) is some(one) and not speed_of(machine, one).is_off()
}

spec fn runs_in(machine: Machine, item: Item) -> Bool {
  any one in machine.seated { one.item == item and not speed_of(machine, one).is_off() }
}

spec fn revives_graphics(before: Machine, after: Machine) -> Bool {
  any one in before.seated {
    one.item.part.is_graphics() and speed_of(before, one).is_off() and runs_in(after, one.item)
  }
}

fn ends_flag(fix: Fix, flag: Limit) -> Bool {
  // Sticks stop taking turns once one crosses over, though the slower still sets the pace. Taking
  // the other's slot would push that one across, but reads as if it mended nothing.
  if flag.cause is :one_channel(_) { return fix.to.channel() != flag.socket.channel() }
  fix.after.machine.find(flag.item) is some(one)
    and flags_on(fix.after.machine, one).all(it => it.cause.item() != flag.cause.item())
}

// Being rid of one culprit is no use if another takes its place. But where two each hold a part to
// the same speed, it's a start.
fn is_better_off(item: Item, before: Machine, after: Machine) -> Bool {
  (some(was), some(now)) = (before.find(item), after.find(item)) else return false
  (old_speed, new_speed) = (speed_of(before, was).total(), speed_of(after, now).total())
  has_fewer_flags = flags_on(after, now).size < flags_on(before, was).size
  new_speed > old_speed or (new_speed > 0 and new_speed == old_speed and has_fewer_flags)
}

// The part itself takes a seat, and pushes others along.
pub fn fix_benched(build: Build, item: Item) -> Fix? {
  fixes = better_moves(build, [item], build.items()).filter(fix => not fix.after.bench.has(item))
  fixes.min_by(fix => fix.cost())
}

// Each move that benches nothing, and leaves less trouble among the `judged` parts. Of equally good
// ones the first is taken, or if this `prefers_empty`, the first to an empty socket.
fn better_moves(
  build: Build,
  movers: [Item],
  judged: [Item],
  prefers_empty: Bool = false,
) -> List<Fix> {
  now = build.trouble_of(judged)
  movers.flat_map(item => destinations(build.machine, item).filter_map(spot => {
    after = build.after(:move(item, spot.socket)) catch _ { return none }
    trouble = after.trouble_of(judged)
    if trouble >= now or not after.bench.all(it => build.bench.has(it)) { return none }
    is_second_choice = prefers_empty and not build.machine.is_free(spot)
    Fix { item, to: spot.socket, after, trouble, is_second_choice }
  }))
}
