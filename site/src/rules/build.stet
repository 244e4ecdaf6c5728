// A build is all that someone has chosen: a machine, and a bench for the parts that have no room in
// it. These are the changes that they can make.
import ../catalog/boards { Board }
import ../catalog/parts { Part }
import ../catalog/sockets { Socket, Spot }
import ./chassis { Chassis, misfit }
import ./flags { flags_on }
import ./machine { Item, Machine, Seated }
import ./seating { Obstacle, loss_of, pick_hookups, seat_again, seat_best, spots_of }
import ./split { splits_lanes }

// No case seats more than 20 parts. The limit keeps a doctored link from freezing the page.
pub const max_parts = 30

pub data Build { machine: Machine, bench: List<Item> = [] }

pub fn Build.new(chassis: Chassis) -> Build { Build { machine: Machine(chassis) } }

pub fn Build.items(self) -> List<Item> { @machine.seated.map(one => one.item) + @bench }

pub type Change =
  | add(Part)
  | remove(Item)
  | swap(Item, to: Part)
  | move(Item, to: Socket)
  | refit(Chassis)

// What a change would lead to. Only a move can fail. One whose part or socket has gone, as it may
// have in another tab, does nothing.
pub fn Build.after(self, change: Change) -> Build {
  var next = copy self
  match change {
    :add(part) => next.add(part)
    :remove(item) => next.remove(item)
    :swap(item, to) => {
      next.take_out(item)
      next.add(to)
    }
    :move(item, to) => if @items().has(item) and @machine.spot(to) is some(spot) {
      next.move(item, spot)
    }
    :refit(chassis) => next.refit(chassis)
  }

  next
}

// How many parts are on the bench, the speed that the rest lose, and how many flags they have.
pub data Trouble { benched: Int, loss: Int, flags: Int }

// Of two arrangements of the same parts, the one with less trouble is better. Each field only
// settles a tie in those before it.
pub Trouble is Ordered

pub fn Build.trouble(self) -> Trouble { @trouble_of(@items()) }

// The same, counting only these parts.
pub fn Build.trouble_of(self, items: [Item]) -> Trouble {
  seated = @machine.seated.filter(one => items.has(one.item))
  Trouble {
    benched: @bench.count(item => items.has(item)),
    loss: seated.sum(one => loss_of(@machine, one)),
    flags: seated.sum(one => flags_on(@machine, one).size),
  }
}

// A computer has one processor and one cooler, so a new one takes the place of the old.
pub fn replaces(new: Part, earlier: Part) -> Bool {
  (new, earlier) is (:processor(_), :processor(_)) | (:cooler(_), :cooler(_))
}

pub fn Build.can_add(self, part: Part) -> Bool {
  match @items().first_where(item => replaces(part, item.part)) {
    some(rival) => rival.part != part
    none => @items().size < max_parts
  }
}

// What a part would be called if it were added now.
pub fn Build.next_item(self, part: Part) -> Item {
  var item = Item { part }
  while @items().has(item) { item.number += 1 }
  item
}

pub fn Build.add(edit self, part: Part) {
  if not @can_add(part) { return }
  if @items().first_where(item => replaces(part, item.part)) is some(rival) { @take_out(rival) }
  @find_room(@next_item(part))
  @seat_waiting()
}

pub fn Build.remove(edit self, item: Item) {
  @take_out(item)
  @seat_waiting()
}

// Gives a part another seat, or another SATA port. Parts that are in its way are seated elsewhere,
// or else go to the bench. Nothing changes if it fails.
pub fn Build.move(edit self, item: Item, target: Spot) {
  self = @forced(item, target)
  @seat_waiting()
}

// Parts keep their sockets where they can. But a socket's name means something else on another
// board, so there they're all seated afresh.
pub fn Build.refit(edit self, chassis: Chassis) {
  if chassis == @machine.chassis { return }
  before = replace(edit self, Build(chassis))
  var loose = before.items()
  is_same_board = chassis.board == before.machine.chassis.board
  staying: [Seated] = if is_same_board { before.machine.seated } else { [] }
  for one in staying {
    if @seat_at(one.item, one.sockets()) { loose.retain(item => item != one.item) }
  }

  // Parts that were seated go first, so that one from the bench can't take their place.
  loose.sort_by(item => (before.bench.has(item), priority(item.part, chassis.board)))
  for item in loose {
    had = staying.first_where(one => one.item == item)?.sockets() else []
    if seat_again(edit @machine, item, had) { continue }

    // While the board stays, nothing is pushed aside for a part from the bench.
    if is_same_board and before.bench.has(item) { @bench.push(item) } else { @push_in(item) }
  }
}

// Seats a part in the first of these sockets, hooked up to the rest, if the rules allow it.
pub fn Build.seat_at(edit self, item: Item, sockets: [Socket]) -> Bool {
  spots = sockets.filter_map(socket => @machine.spot(socket))
  if spots.is_empty() or spots.size < sockets.size { return false }
  @machine.seat(Seated { item, seat: spots[0], hookups: spots[1..] })
}

// The bulkiest parts choose first, and then the fastest. But a processor that splits its lanes goes
// before them all, since it changes which sockets are best.
fn priority(part: Part, board: Board) -> (Bool, Bool, Int) {
  (
    not splits_lanes(part, board),
    not (part.is_graphics() or part is :cooler(_)),
    -part.full_speed().total(),
  )
}

fn Build.take_out(edit self, item: Item) {
  @machine.unseat(item)
  @bench.retain(other => other != item)
}

fn Build.seat_waiting(edit self) {
  for item in @bench.take() {
    if not seat_best(edit @machine, item) { @bench.push(item) }
  }
}

// Other parts are moved only if there's no other way, and never onto the bench.
fn Build.find_room(edit self, item: Item) {
  if not seat_best(edit @machine, item) { @push_in(item) }
}

// Seats a part by moving others, or else puts it on the bench.
fn Build.push_in(edit self, item: Item) {
  shuffles = spots_of(@machine, item.part.seat_kind()).filter_map(seat => {
    shuffled = @forced(item, seat) catch _ { return none }
    if shuffled.bench == @bench { some(shuffled) } else { none }
  })

  match shuffles.min_by(shuffled => shuffled.trouble()) {
    some(best) => self = best
    none => @bench.push(item)
  }
}

fn Build.forced(self, item: Item, target: Spot) -> Build {
  var next = copy self
  next.take_out(item)
  wanted = proposal(next.machine, item, target, @machine.find(item))
  in_the_way = next.machine.seated.filter(one => one.uses(target.socket) or wanted.lies_over(one))
  for one in in_the_way { next.machine.unseat(one.item) }
  if not next.machine.seat(wanted) { panic("a part was refused after its way had been cleared") }
  for one in in_the_way {
    if not seat_best(edit next.machine, one.item, had: one.sockets()) { next.bench.push(one.item) }
  }

  next
}

// How a part would be seated with `target`, keeping the rest of what it has `now`.
fn proposal(others: Machine, item: Item, target: Spot, now: Seated?) -> Seated {
  if others.cover_of(target) is some(one) { fail Obstacle.covered(one.item) }
  if target.socket.kind == :sata and now is some(seated) and item.part.hookup_kinds().has(:sata) {
    hookups = seated.hookups.map(spot => if spot.socket.kind == :sata { target } else { spot })
    return Seated { ..seated, hookups }
  }

  if misfit(others.chassis.case, item.part, target) is some(why) { fail Obstacle.misfit(why) }
  Seated { item, seat: target, hookups: pick_hookups(others, item.part, now?.sockets() else []) }
}
