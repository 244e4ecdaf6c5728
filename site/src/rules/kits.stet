// A kit is the parts of a build that a plan may swap. This file says which swaps are allowed.
import ../catalog/boards { Board }
import ../catalog/cases { Case }
import ../catalog/parts { Cooler, Processor }
import ../catalog/supplies { Supply }
import ./build { Build }
import ./chassis { Chassis }
import ./flags { base_watts }
import ./machine { Item }

pub data Kit { chassis: Chassis, cooler: Cooler?, processor: Processor? }

// One part of a kit.
pub type Piece = case(Case) | board(Board) | supply(Supply) | cooler(Cooler) | processor(Processor)

pub table Piece.title(self) -> Str {
  :case(it)      => it.title
  :board(it)     => it.title
  :supply(it)    => it.title
  :cooler(it)    => it.title
  :processor(it) => it.title
}

pub table Piece.price(self) -> Int {
  :case(it)      => it.price
  :board(it)     => it.price
  :supply(it)    => it.price
  :cooler(it)    => it.price
  :processor(it) => it.price
}

pub data Swap { from: Piece, to: Piece }

// A cooler or a processor counts even if it's on the bench.
pub fn kit_of(build: Build) -> Kit {
  var kit = Kit { chassis: build.machine.chassis, cooler: none, processor: none }
  for item in build.items() {
    if item.part is :cooler(it) { kit.cooler = it }
    if item.part is :processor(it) { kit.processor = it }
  }

  kit
}

pub fn Kit.pieces(self) -> List<Piece> {
  var pieces: List<Piece> = [:case(@chassis.case), :board(@chassis.board), :supply(@chassis.supply)]
  if @cooler is some(it) { pieces.push(:cooler(it)) }
  if @processor is some(it) { pieces.push(:processor(it)) }
  pieces
}

pub fn Kit.swaps_to(self, other: Kit) -> List<Swap> {
  var pairs: List<Swap> = [
    Swap { from: :case(@chassis.case), to: :case(other.chassis.case) },
    Swap { from: :board(@chassis.board), to: :board(other.chassis.board) },
    Swap { from: :supply(@chassis.supply), to: :supply(other.chassis.supply) },
  ]
  if (@cooler, other.cooler) is (some(was), some(now)) {
    pairs.push(Swap { from: :cooler(was), to: :cooler(now) })
  }

  if (@processor, other.processor) is (some(was), some(now)) {
    pairs.push(Swap { from: :processor(was), to: :processor(now) })
  }

  pairs.filter(pair => pair.from != pair.to)
}

// The same parts, but with this kit's cooler and processor.
pub fn Kit.fitted(self, items: [Item]) -> List<Item> { items.map(item => @in_place_of(item)) }

fn Kit.in_place_of(self, item: Item) -> Item {
  match item.part {
    :cooler(was) if @cooler is some(now) and now != was => Item { part: :cooler(now) }
    :processor(was) if @processor is some(now) and now != was => Item { part: :processor(now) }
    else => item
  }
}

// Every kit that a plan for this build may have, if its parts can be arranged.
pub fn allowed_kits(build: Build, kept: [Piece]) -> List<Kit> {
  (own, items) = (kit_of(build), build.items())
  every_kit().filter(kit => {
    (kit.cooler is none) == (own.cooler is none)
      and may_follow(own.processor, kit.processor, items)
      and has_power(own.chassis.supply, kit.chassis.supply, kit.fitted(items))
      and own.swaps_to(kit).all(swap => not kept.has(swap.from))
  })
}

fn may_follow(own: Processor?, next: Processor?, items: [Item]) -> Bool {
  if next == own { return true }
  (some(was), some(now)) = (own, next) else return false
  now.cores > was.cores and (not was.has_graphics or items.any(item => item.part.is_graphics()))
}

// A supply that's swapped in has a tenth of its rating to spare.
fn has_power(own: Supply, next: Supply, items: [Item]) -> Bool {
  draw = base_watts + items.sum(item => item.part.facts().watts)
  if next == own { draw <= next.watts } else { 10 * draw <= 9 * next.watts }
}

fn every_kit() -> List<Kit> {
  coolers: List<Cooler?> = [none] + Cooler.all.map(it => some(it))
  processors: List<Processor?> = [none] + Processor.all.map(it => some(it))
  every_chassis().flat_map(chassis => {
    coolers.flat_map(cooler => processors.map(processor => Kit { chassis, cooler, processor }))
  })
}

fn every_chassis() -> List<Chassis> {
  Case.all.flat_map(case => {
    boards = Board.all.filter(board => case.takes(board))
    boards.flat_map(board => Supply.all.map(supply => Chassis { case, board, supply }))
  })
}
