// The parts that can be seated in a computer. All of them are invented. Prices are in dollars and
// lengths in millimeters. Saved builds and shared links hold the rows' names, so don't change them.
import ./sockets { Kind }
import ./speed { Speed, channel, pcie, sata }

pub table Processor | title: Str | price: Int | watts: Size | cores: Size | mhz: Size | lanes: Speed
    | has_graphics: Bool {
  ember   | "Ember 6G"   | 139 | 65  | 6  | 4400 | pcie(:gen4, 8)  | true
  blaze   | "Blaze 8"    | 299 | 120 | 8  | 5000 | pcie(:gen5, 16) | false
  furnace | "Furnace 16" | 579 | 230 | 16 | 5600 | pcie(:gen5, 16) | false
}

// A liquid cooler's width and depth are its radiator's, and its height is its pump's.
pub table Cooler | title: Str | price: Int | cools: Size | width: Int | depth: Int | height: Int
    | is_liquid: Bool = false {
  puff    | "Puff 80"      | 25  | 80  | 80  | 80  | 47
  breeze  | "Breeze Tower" | 39  | 160 | 120 | 78  | 154
  gale    | "Gale Twin"    | 95  | 240 | 120 | 112 | 165
  brook   | "Brook 240"    | 109 | 230 | 275 | 36  | 55 | true
  torrent | "Torrent 360"  | 159 | 320 | 395 | 36  | 55 | true
}

pub table Memory | title: Str      | price: Int | transfers: Size {
  jotter         | "Jotter 8 GB"   | 22         | 4800
  ledger         | "Ledger 16 GB"  | 49         | 6000
  almanac        | "Almanac 32 GB" | 105        | 6400
}

pub table Job | noun: Str {
  graphics    | "graphics card"
  network     | "network card"
  capture     | "capture card"
  wireless    | "Wi-Fi card"
  sound       | "sound card"
  usb         | "USB card"
}

// `rows` is a card's thickness, in rows of slots.
pub table Card | title: Str | job: Job | price: Int | watts: Int | link: Speed | rows: Int
    | length: Int {
  minnow    | "Minnow 50"    | :graphics | 179  | 70  | pcie(:gen4, 8)  | 2 | 170
  marlin    | "Marlin 70"    | :graphics | 479  | 200 | pcie(:gen4, 16) | 2 | 245
  orca      | "Orca 80"      | :graphics | 899  | 340 | pcie(:gen4, 16) | 3 | 310
  leviathan | "Leviathan 90" | :graphics | 1799 | 560 | pcie(:gen5, 16) | 4 | 345
  courier   | "Courier 10G"  | :network  | 89   | 10  | pcie(:gen3, 4)  | 1 | 140
  heron     | "Heron 4K"     | :capture  | 169  | 12  | pcie(:gen3, 4)  | 1 | 165
  pigeon    | "Pigeon 7"     | :wireless | 35   | 4   | pcie(:gen3, 1)  | 1 | 105
  lark      | "Lark Studio"  | :sound    | 79   | 8   | pcie(:gen3, 1)  | 1 | 150
  octopus   | "Octopus 8"    | :usb      | 45   | 30  | pcie(:gen3, 4)  | 1 | 130
}

table card_plugs(card: Card) -> List<Kind> {
  :marlin    => [:card_plug]
  :orca      => [:card_plug, :card_plug, :card_plug]
  :leviathan => [:dense_plug]
  :octopus   => [:drive_plug]
  else       => []
}

pub table DriveShape | noun: Str             | length: Int | thickness: Int {
  stick              | "M.2 drive"           | 80          | 18
  small              | "2.5-inch drive"      | 72          | 18
  large              | "3.5-inch hard drive" | 102         | 26
}

pub table Drive | title: Str      | shape: DriveShape | price: Int | watts: Int | link: Speed {
  hare          | "Hare 1 TB"     | :stick            | 55         | 5          | pcie(:gen3, 4)
  gazelle       | "Gazelle 2 TB"  | :stick            | 129        | 7          | pcie(:gen4, 4)
  cheetah       | "Cheetah 4 TB"  | :stick            | 379        | 11         | pcie(:gen5, 4)
  satchel       | "Satchel 2 TB"  | :small            | 99         | 4          | sata
  granary       | "Granary 12 TB" | :large            | 209        | 9          | sata
}

pub type Part = processor(Processor) | cooler(Cooler) | memory(Memory) | card(Card) | drive(Drive)

pub const all_parts: List<Part> = Processor.all.map(it => Part.processor(it))
  + Cooler.all.map(it => Part.cooler(it))
  + Memory.all.map(it => Part.memory(it))
  + Card.all.map(it => Part.card(it))
  + Drive.all.map(it => Part.drive(it))

// What every part has, whichever table it's from.
pub data Facts { code: Str, title: Str, noun: Str, price: Int, watts: Int }

pub fn Part.facts(self) -> Facts {
  (code, title, noun, price, watts) = match self {
    :processor(it) => (it.name, it.title, "processor", it.price, Int(it.watts))
    :cooler(it) if it.is_liquid => (it.name, it.title, "liquid cooler", it.price, 15)
    :cooler(it) => (it.name, it.title, "air cooler", it.price, 5)
    :memory(it) => (it.name, it.title, "memory stick", it.price, 5)
    :card(it) => (it.name, it.title, it.job.noun, it.price, it.watts)
    :drive(it) => (it.name, it.title, it.shape.noun, it.price, it.watts)
  }

  Facts { code, title, noun, price, watts }
}

pub fn Part.is_graphics(self) -> Bool { self is :card(card) and card.job == :graphics }

// How fast it runs when nothing holds it back.
pub table Part.full_speed(self) -> Speed {
  :processor(it) => Speed { width: it.cores, rate: it.mhz }
  :cooler(it)    => Speed { width: 1, rate: it.cools }
  :memory(it)    => channel(it.transfers)
  :card(it)      => it.link
  :drive(it)     => it.link
}

// The kind of socket that it sits in.
pub fn Part.seat_kind(self) -> Kind {
  match self {
    :processor(_) => :processor
    :cooler(it) => if it.is_liquid { :radiator } else { :cooler_mount }
    :memory(_) => :memory
    :card(_) => :slot
    :drive(it) => if it.shape == :stick { :m2 } else { :bay }
  }
}

// The least `size` that its seat can have. A graphics card needs a long slot, however few lanes it
// uses.
pub fn Part.seat_size(self) -> Int {
  match self {
    :cooler(it) if it.is_liquid => it.width
    :card(it) => if it.job == :graphics { 16 } else { it.link.width }
    :drive(it) if it.shape != :stick => it.shape.length
    else => 0
  }
}

// What it has to be hooked up to, besides its seat.
pub fn Part.hookup_kinds(self) -> List<Kind> {
  match self {
    :cooler(it) => if it.is_liquid { [:cooler_mount, :fan, :fan] } else { [:fan] }
    :card(it) => card_plugs(it)
    :drive(it) if it.shape != :stick => [:sata, :drive_plug]
    else => []
  }
}

expect Set.of(all_parts.map(part => part.facts().code)).size == all_parts.size
