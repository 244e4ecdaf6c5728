// A kit is the parts of a build that a plan may swap. This file says which swaps are allowed.
import ../catalog/boards { Board }
import ../catalog/cases { Case }
import ../catalog/parts { Cooler, Processor }
import ../catalog/supplies { Supply }
import ./build { Build }
import ./chassis { Chassis }
import ./machine { Item }
import ./power { base_watts, rated_watts }

pub data Kit { chassis: Chassis, cooler: Cooler?, processor: Processor? }

// One part of a kit.
pub type Piece = case(Case) | board(Board) | supply(Supply) | cooler(Cooler) | processor(Processor)

pub table Piece.title(self) -> Str {
  :case(it)      => it.title
  :board(it)     => it.title
  :supply(it)    => it.title
  :cooler(it)    => it.title
  :processor(it) => it.title
}

pub table Piece.price(self) -> Int {
  :case(it)      => it.price
  :board(it)     => it.price
  :supply(it)    => it.price
  :cooler(it)    => it.price
  :processor(it) => it.price
}

pub data Swap { from: Piece, to: Piece }

// A cooler or a processor counts even if it's on the bench.
pub fn kit_of(build: Build) -> Kit {
  claim result.chassis == build.machine.chassis
  claim every item in build.items() {
    (item.part is not :cooler(_) or result.cooler is not none)
      and (item.part is not :processor(_) or result.processor is not none)
  }

  claim if result.cooler is some(it) {
    any item in build.items() { item.part == :cooler(it) }
  }

  claim if result.processor is some(it) {
    any item in build.items() { item.part == :processor(it) }
  }

  var kit = Kit { chassis: build.machine.chassis, cooler: none, processor: none }
  for item in build.items() {
    if item.part is :cooler(it) { kit.cooler = it }
    if item.part is :processor(it) { kit.processor = it }
  }

  kit
}

spec fn is_in(piece: Piece, kit: Kit) -> Bool {
  match piece {
    :case(it) => kit.chassis.case == it
    :board(it) => kit.chassis.board == it
    :supply(it) => kit.chassis.supply == it
    :cooler(it) => kit.cooler == it
    :processor(it) => kit.processor == it
  }
}

pub fn Kit.pieces(self) -> List<Piece> {
  claim every piece: Piece { result.has(piece) == is_in(piece, self) }

  var pieces: List<Piece> = [:case(@chassis.case), :board(@chassis.board), :supply(@chassis.supply)]
  if @cooler is some(it) { pieces.push(:cooler(it)) }
  if @processor is some(it) { pieces.push(:processor(it)) }
  pieces
}

// Each of the five counts as one swap.
pub spec fn swap_count(own: Kit, kit: Kit) -> Int {
  one_if(own.chassis.case != kit.chassis.case)
    + one_if(own.chassis.board != kit.chassis.board)
    + one_if(own.chassis.supply != kit.chassis.supply)
    + one_if((own.cooler, kit.cooler) is (some(was), some(now)) and was != now)
    + one_if((own.processor, kit.processor) is (some(was), some(now)) and was != now)
}

spec fn one_if(is_so: Bool) -> Int {
  if is_so { 1 } else { 0 }
}

pub fn Kit.swaps_to(self, other: Kit) -> List<Swap> {
  claim result.size == swap_count(self, other)

  var pairs: List<Swap> = [
    Swap { from: :case(@chassis.case), to: :case(other.chassis.case) },
    Swap { from: :board(@chassis.board), to: :board(other.chassis.board) },
    Swap { from: :supply(@chassis.supply), to: :supply(other.chassis.supply) },
  ]
  if (@cooler, other.cooler) is (some(was), some(now)) {
    pairs.push(Swap { from: :cooler(was), to: :cooler(now) })
  }

  if (@processor, other.processor) is (some(was), some(now)) {
    pairs.push(Swap { from: :processor(was), to: :processor(now) })
  }

  pairs.filter(pair => pair.from != pair.to)
}

// The same parts, but with this kit's cooler and processor.
pub fn Kit.fitted(self, items: [Item]) -> List<Item> {
  claim result == with_kit(items, self)

  items.map(item => @in_place_of(item))
}

pub spec fn with_kit(items: [Item], kit: Kit) -> [Item] { items.map(item => kit.in_place_of(item)) }

fn Kit.in_place_of(self, item: Item) -> Item {
  match item.part {
    :cooler(was) if @cooler is some(now) and now != was => Item { part: :cooler(now) }
    :processor(was) if @processor is some(now) and now != was => Item { part: :processor(now) }
    else => item
  }
}

// Whether a plan may give `kit` to a build that has these items and its `own` kit.
pub spec fn is_allowed(kit: Kit, own: Kit, items: [Item], kept: [Piece]) -> Bool {
  opaque

  adds_and_removes_nothing = (kit.cooler is none) == (own.cooler is none)
    and (kit.processor is none) == (own.processor is none)
  has_card = any item in items { item.part is :card(card) and card.job == :graphics }
  is_no_worse = if (own.processor, kit.processor) is (some(was), some(now)) and was != now {
    now.cores > was.cores and (has_card or not was.has_graphics)
  } else {
    true
  }

  draw = 40 + with_kit(items, kit).sum(item => rated_watts(item.part))
  percent = if kit.chassis.supply == own.chassis.supply { 100 } else { 90 }
  adds_and_removes_nothing
    and is_no_worse
    and 100 * draw <= percent * kit.chassis.supply.watts
    and (every piece in kept { is_in(piece, kit) or not is_in(piece, own) })
}

// Every kit that a plan may have, if its parts can be arranged.
pub fn allowed_kits(own: Kit, items: [Item], kept: [Piece]) -> List<Kit> {
  claim every kit: Kit { result.has(kit) == is_allowed(kit, own, items, kept) }

  every_kit().filter(kit => may_replace(kit, own, items, kept))
}

fn may_replace(kit: Kit, own: Kit, items: [Item], kept: [Piece]) -> Bool {
  claim result == is_allowed(kit, own, items, kept)

  (before, after) = (own.pieces(), kit.pieces())
  (kit.cooler is none) == (own.cooler is none)
    and may_follow(own.processor, kit.processor, items)
    and kept.all(piece => after.has(piece) or not before.has(piece))
    and has_power(own.chassis.supply, kit.chassis.supply, kit.fitted(items))
}

fn may_follow(own: Processor?, next: Processor?, items: [Item]) -> Bool {
  if next == own { return true }
  (some(was), some(now)) = (own, next) else return false
  now.cores > was.cores and (not was.has_graphics or items.any(item => item.part.is_graphics()))
}

// A supply that's swapped in has a tenth of its rating to spare.
fn has_power(own: Supply, next: Supply, items: [Item]) -> Bool {
  draw = base_watts + items.sum(item => item.part.facts().watts)
  if next == own { draw <= next.watts } else { 10 * draw <= 9 * next.watts }
}

fn every_kit() -> List<Kit> {
  claim every kit: Kit { result.has(kit) }

  every_chassis().flat_map(chassis => kits_with(chassis))
}

fn kits_with(chassis: Chassis) -> List<Kit> {
  claim every kit: Kit {
    if kit.chassis == chassis { result.has(kit) }
  }

  coolers: List<Cooler?> = [none] + Cooler.all.map(it => some(it))
  processors: List<Processor?> = [none] + Processor.all.map(it => some(it))
  coolers.flat_map(cooler => processors.map(processor => Kit { chassis, cooler, processor }))
}

fn every_chassis() -> List<Chassis> {
  claim every chassis: Chassis { result.has(chassis) }

  Case.all.flat_map(case => {
    boards = Board.all.filter(board => case.takes(board))
    boards.flat_map(board => Supply.all.map(supply => Chassis { case, board, supply }))
  })
}
