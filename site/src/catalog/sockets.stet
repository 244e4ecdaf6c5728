// Anything that only one part can have is a socket here: a slot, a port, a drive bay or a power
// plug. So a single rule keeps all of them from being given out twice.
import ./geometry { Rect }
import ./speed { Speed }

// A cooler is meant to sit on the processor, and plugs hang on leads, so those can't be covered.
pub table Kind   | noun: Str          | can_be_covered: Bool = true {
  processor      | "processor socket" | false
  cooler_mount   | "cooler mount"     | false
  memory         | "memory slot"
  slot           | "PCIe slot"
  m2             | "M.2 socket"
  sata           | "SATA port"
  fan            | "fan header"
  bay            | "drive bay"
  radiator       | "radiator mount"
  main_plug      | "24-pin plug"      | false
  processor_plug | "CPU plug"         | false
  card_plug      | "8-pin plug"       | false
  dense_plug     | "16-pin plug"      | false
  drive_plug     | "drive plug"       | false
}

// Saved builds and shared links hold these names, so don't change them.
pub table Socket | label: Str     | kind: Kind {
  cpu            | "CPU socket"   | :processor
  mount          | "Cooler mount" | :cooler_mount
  a1             | "Memory A1"    | :memory
  a2             | "Memory A2"    | :memory
  b1             | "Memory B1"    | :memory
  b2             | "Memory B2"    | :memory
  slot1          | "PCIe 1"       | :slot
  slot2          | "PCIe 2"       | :slot
  slot3          | "PCIe 3"       | :slot
  slot4          | "PCIe 4"       | :slot
  slot5          | "PCIe 5"       | :slot
  m2a            | "M.2 A"        | :m2
  m2b            | "M.2 B"        | :m2
  m2c            | "M.2 C"        | :m2
  sata1          | "SATA 1"       | :sata
  sata2          | "SATA 2"       | :sata
  sata3          | "SATA 3"       | :sata
  sata4          | "SATA 4"       | :sata
  sata5          | "SATA 5"       | :sata
  sata6          | "SATA 6"       | :sata
  fan1           | "Fan 1"        | :fan
  fan2           | "Fan 2"        | :fan
  bay1           | "Bay 1"        | :bay
  bay2           | "Bay 2"        | :bay
  bay3           | "Bay 3"        | :bay
  bay4           | "Bay 4"        | :bay
  bay5           | "Bay 5"        | :bay
  bay6           | "Bay 6"        | :bay
  roof           | "Roof mount"   | :radiator
  front          | "Front mount"  | :radiator
  main           | "24-pin plug"  | :main_plug
  eps            | "CPU plug"     | :processor_plug
  eight1         | "8-pin plug 1" | :card_plug
  eight2         | "8-pin plug 2" | :card_plug
  eight3         | "8-pin plug 3" | :card_plug
  eight4         | "8-pin plug 4" | :card_plug
  sixteen        | "16-pin plug"  | :dense_plug
  power1         | "Drive plug 1" | :drive_plug
  power2         | "Drive plug 2" | :drive_plug
  power3         | "Drive plug 3" | :drive_plug
  power4         | "Drive plug 4" | :drive_plug
  power5         | "Drive plug 5" | :drive_plug
  power6         | "Drive plug 6" | :drive_plug
}

// Every board has two memory channels, with one or two slots on each.
pub type Channel = a | b

pub table Socket.channel(self) -> Channel? {
  :a1 or :a2 => :a
  :b1 or :b2 => :b
  else       => none
}

// A socket as one board, case or power supply has it.
pub data Spot {
  key socket: Socket,
  rect: Rect,
  // The largest part that it takes: a slot's length in lanes, or a bay's or a mount's in mm.
  size: Int = 0,
  // The most that it can carry, if it carries data.
  wiring: Speed? = none,
  // Whether its lanes come straight from the processor, and not from the board's chipset.
  is_direct: Bool = false,
}
