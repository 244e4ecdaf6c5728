// Looks for a single move that mends a problem and leaves the build better as a whole.
import ../catalog/sockets { Socket }
import ../rules/build { Build, Trouble }
import ../rules/flags { Limit, flags_on, speed_of }
import ../rules/machine { Item, Machine }
import ../rules/power { is_overloaded }
import ../rules/split { split_cap }
import ./places { destinations }

// A move, with the build that it leads to, and the `trouble` that it leaves among the parts that
// it's judged by.
pub data Fix { item: Item, to: Socket, after: Build, trouble: Trouble }

// The one move to offer for a part's flags. Either the part or one of its culprits may move. Of the
// remedies, it's the first of those that leave the least trouble.
pub fn fix_flags(build: Build, flags: [Limit]) -> Fix? {
  // A running graphics card is never switched off. Nor is any other part, unless a graphics card
  // that was off comes on.
  claim every one in build.machine.seated {
    if result is some(fix) and not speed_of(build.machine, one).is_off() {
      runs_in(fix.after.machine, one.item)
        or (not one.item.part.is_graphics() and revives_graphics(build.machine, fix.after.machine))
    }
  }

  // An overload would switch them all off.
  claim if result is some(fix) and is_overloaded(fix.after.machine) { is_overloaded(build.machine) }

  remedies(build, flags).min_by(fix => fix.trouble)
}

// The move to offer for a part on the bench. The part itself takes a seat, and pushes others along.
pub fn fix_benched(build: Build, item: Item) -> Fix? {
  now = build.trouble()
  moves(build, [item], build.items())
    .filter(fix => helps_build(fix, build, now) and not fix.after.bench.has(item))
    .min_by(fix => fix.trouble)
}

fn remedies(build: Build, flags: [Limit]) -> List<Fix> {
  claim every fix in result { is_safe(build.machine, fix.after.machine) }

  // Seating a part from the bench is no reason for a move.
  judged = build.machine.seated.map(one => one.item)
  now = build.trouble_of(judged)
  found = flags.flat_map(flag => {
    movers = [some(flag.item), flag.cause.item()].filter_map(it => it)
    moves(build, movers, judged).filter(fix => is_remedy(fix, flag, build, now))
  })

  is_split = flags.any(flag => split_cap(build.machine, flag.socket) is not none)
  if is_split { for_a_split(found, build.machine, now) } else { found }
}

// What any move for a flag has to do, in a build whose trouble is `now`.
fn is_remedy(fix: Fix, flag: Limit, build: Build, now: Trouble) -> Bool {
  helps_build(fix, build, now)
    and ends_flag(fix, flag)
    and is_better_off(flag.item, build.machine, fix.after.machine)
    and is_safe(build.machine, fix.after.machine)
}

// Leaving an Ember's split sheds the processor's flag, even for a socket that's just as slow. So
// there a move has to gain speed. Those to a free socket go first, and so win a tie.
fn for_a_split(fixes: [Fix], before: Machine, now: Trouble) -> List<Fix> {
  claim every fix in result { fixes.has(fix) }

  faster = fixes.filter(fix => fix.trouble.loss < now.loss)
  faster.sorted_by(fix => not (before.spot(fix.to) is some(spot) and before.is_free(spot)))
}

// Every move that these parts can make, good or bad.
fn moves(build: Build, movers: [Item], judged: [Item]) -> List<Fix> {
  movers.flat_map(item => destinations(build.machine, item).filter_map(spot => {
    after = build.after(:move(item, spot.socket)) catch _ { return none }
    Fix { item, to: spot.socket, trouble: after.trouble_of(judged), after }
  }))
}

// It leaves less trouble than there is `now`, and puts no part on the bench.
fn helps_build(fix: Fix, build: Build, now: Trouble) -> Bool {
  fix.trouble < now and fix.after.bench.all(item => build.bench.has(item))
}

fn ends_flag(fix: Fix, flag: Limit) -> Bool {
  // Sticks stop taking turns once one crosses over, though the slower still sets the pace. Taking
  // the other's slot would push that one across, but reads as if it mended nothing.
  if flag.cause is :one_channel(_) { return fix.to.channel() != flag.socket.channel() }
  fix.after.machine.find(flag.item) is some(one)
    and flags_on(fix.after.machine, one).all(it => it.cause.item() != flag.cause.item())
}

// Being rid of one culprit is no use if another takes its place. But where two each hold a part to
// the same speed, it's a start.
fn is_better_off(item: Item, before: Machine, after: Machine) -> Bool {
  (some(was), some(now)) = (before.find(item), after.find(item)) else return false
  (old_speed, new_speed) = (speed_of(before, was).total(), speed_of(after, now).total())
  has_fewer_flags = flags_on(after, now).size < flags_on(before, was).size
  new_speed > old_speed or (new_speed > 0 and new_speed == old_speed and has_fewer_flags)
}

// Whether every running part goes on running. A computer is no use without a picture, so a graphics
// card that comes on is worth the loss of any other kind of part.
fn is_safe(before: Machine, after: Machine) -> Bool {
  if is_overloaded(after) and not is_overloaded(before) { return false }
  gains_graphics = before.seated.any(
    one => one.item.part.is_graphics() and speed_of(before, one).is_off() and runs(after, one.item)
  )
  before.seated.all(one => {
    speed_of(before, one).is_off()
      or runs(after, one.item)
      or (gains_graphics and not one.item.part.is_graphics())
  })
}

fn runs(machine: Machine, item: Item) -> Bool {
  machine.find(item) is some(one) and not speed_of(machine, one).is_off()
}

spec fn runs_in(machine: Machine, item: Item) -> Bool {
  any one in machine.seated { one.item == item and not speed_of(machine, one).is_off() }
}

spec fn revives_graphics(before: Machine, after: Machine) -> Bool {
  any one in before.seated {
    one.item.part.is_graphics() and speed_of(before, one).is_off() and runs_in(after, one.item)
  }
}
