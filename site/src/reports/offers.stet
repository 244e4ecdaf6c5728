// What's on each shelf of the shop, and what choosing it would change.
import ../catalog/boards { Board }
import ../catalog/cases { Case }
import ../catalog/parts { Part, all_parts }
import ../catalog/sockets { Kind, Spot }
import ../catalog/supplies { Supply }
import ../rules/build { Build, Change }
import ../rules/chassis { Chassis }
import ./words { link_text, speed_text }

pub table Shelf | label: Str {
  cases         | "Cases"
  boards        | "Boards"
  supplies      | "Power"
  processors    | "CPUs"
  coolers       | "Coolers"
  memory        | "Memory"
  graphics      | "Graphics"
  cards         | "Cards"
  drives        | "Drives"
}

// What a first-time builder should know about each shelf.
pub table Shelf.advice(self) -> Str {
  :cases      => "The case limits how long a card and how tall a cooler can be."
  :boards     => "Everything plugs into the main board. Changing it seats every part afresh."
  :supplies   => "A power supply needs enough watts, and enough of each kind of plug."
  :processors => "The processor feeds the fastest sockets itself, so a cheap one can slow them. On every board, M.2 A has four lanes of its own, apart from those stated here."
  :coolers    => "A cooler has to take away as many watts as the processor draws."
  :memory     => "Memory sticks run fastest with a channel each: one in A, and one in B."
  :graphics   => "A thick card covers the sockets below it, and a long one reaches the bays."
  :cards      => "Even a small card can take data lanes from its neighbors."
  :drives     => "M.2 drives lie on the board. The others need a bay, a SATA port and a plug."
}

pub data Offer { key title: Text, price: Int, specs: List<Text>, change: Change }

// A build has just one case, board, supply, processor and cooler, but any number of other parts.
fn Offer.is_extra(self) -> Bool { @change is :add(:memory(_) | :card(_) | :drive(_)) }

pub fn Offer.is_chosen(self, build: Build) -> Bool {
  if @change is :add(part) {
    return not @is_extra() and build.items().any(item => item.part == part)
  }

  @change == :refit(build.machine.chassis)
}

pub fn Offer.verb(self, build: Build) -> Literal {
  if @is_extra() { "Add" } else if @is_chosen(build) { "Chosen" } else { "Choose" }
}

// Most people who look at another graphics card want it in place of theirs.
pub fn Offer.swap_in(self, build: Build) -> Change? {
  :add(part) = @change else return none
  current = try build.items().first_where(item => item.part.is_graphics())
  if part.is_graphics() and part != current.part { :swap(current, part) } else { none }
}

pub fn offers(shelf: Shelf, chassis: Chassis) -> List<Offer> {
  match shelf {
    :cases =>
      Case.all.map(it => offer(it.title, it.price, case_specs(it), :refit(chassis.with_case(it))))
    :boards => Board.all.map(
      it => offer(it.title, it.price, board_specs(it), :refit(chassis.with_board(it)))
    )
    :supplies => Supply.all.map(
      it => offer(it.title, it.price, supply_specs(it), :refit(Chassis { ..chassis, supply: it }))
    )
    else => all_parts
      .filter(it => shelf_of(it) == shelf)
      .map(it => offer(it.facts().title, it.facts().price, part_specs(it), :add(it)))
  }
}

fn offer(title: Str, price: Int, specs: [Text], change: Change) -> Offer {
  Offer { title, price, specs, change }
}

table shelf_of(part: Part) -> Shelf {
  :processor(_) => :processors
  :cooler(_)    => :coolers
  :memory(_)    => :memory
  :card(_)      => if part.is_graphics() { :graphics } else { :cards }
  :drive(_)     => :drives
}

pub fn part_specs(part: Part) -> List<Text> {
  (facts, speed) = (part.facts(), speed_text(part, part.full_speed()))
  match part {
    :processor(it) => [
      "{it.cores} cores at {speed}",
      "{it.watts} W",
      "up to {link_text(it.lanes)}",
      if it.has_graphics { "has graphics" } else { "no graphics" },
    ]
    :cooler(it) => [
      facts.noun,
      speed,
      if it.is_liquid { "{it.width} mm long" } else { "{it.height} mm tall" },
    ]
    :card(it) if part.is_graphics() =>
      [speed, "{it.rows} slots thick", "{it.length} mm", "{it.watts} W"] + plugs(part)
    :card(_) => [facts.noun, speed] + plugs(part)
    :memory(_) | :drive(_) => [facts.noun, speed]
  }
}

// A card's plugs are all of one kind.
fn plugs(card: Part) -> List<Text> {
  kinds = card.hookup_kinds()
  if kinds.is_empty() { [] } else { ["{kinds.size} × {kinds[0].noun}"] }
}

fn case_specs(case: Case) -> List<Text> {
  [
    "{case.form.label} case",
    "cards to {case.inside.right()} mm",
    "{case.rows} slots of room",
    "coolers to {case.headroom} mm",
    how_many(case.spots(), :bay),
    how_many(case.spots(), :radiator),
  ]
}

fn board_specs(board: Board) -> List<Text> {
  ["{board.form.label} board"]
    + [Kind.slot, :m2, :sata, :memory].map(kind => how_many(board.spots(), kind))
}

fn supply_specs(supply: Supply) -> List<Text> {
  kinds = [Kind.card_plug, :dense_plug, :drive_plug].filter(kind => supply.plug_count(kind) > 0)
  ["{supply.watts} W"] + kinds.map(kind => "{supply.plug_count(kind)} × {kind.noun}")
}

fn how_many(spots: [Spot], kind: Kind) -> Text {
  spots.count(spot => spot.socket.kind == kind).with_noun(kind.noun, "{kind.noun}s")
}
