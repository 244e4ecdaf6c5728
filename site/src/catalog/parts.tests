// The proofs take each part's figures as given, so this is a second copy of those that flags and
// plugs depend on. To change a part, change both.

// Its watts, its full speed as a width and a rate, its seat, and then its cables.
fn data_sheet(part: Part) -> Text {
  (facts, speed) = (part.facts(), part.full_speed())
  sockets = ([part.seat_kind()] + part.hookup_kinds()).map(kind => kind.noun)
  "{facts.title}: {facts.watts} W, {speed.width} × {speed.rate}, {sockets.join(", ")}"
}

test "every part draws, carries and plugs into what its data sheet says" {
  expect all_parts.map(data_sheet) == [
    "Ember 6G: 65 W, 6 × 4400, processor socket",
    "Blaze 8: 120 W, 8 × 5000, processor socket",
    "Furnace 16: 230 W, 16 × 5600, processor socket",
    "Puff 80: 5 W, 1 × 80, cooler mount, fan header",
    "Breeze Tower: 5 W, 1 × 160, cooler mount, fan header",
    "Gale Twin: 5 W, 1 × 240, cooler mount, fan header",
    "Brook 240: 15 W, 1 × 230, radiator mount, cooler mount, fan header, fan header",
    "Torrent 360: 15 W, 1 × 320, radiator mount, cooler mount, fan header, fan header",
    "Jotter 8 GB: 5 W, 1 × 4800, memory slot",
    "Ledger 16 GB: 5 W, 1 × 6000, memory slot",
    "Almanac 32 GB: 5 W, 1 × 6400, memory slot",
    "Minnow 50: 70 W, 8 × 2000, PCIe slot",
    "Marlin 70: 200 W, 16 × 2000, PCIe slot, 8-pin plug",
    "Orca 80: 340 W, 16 × 2000, PCIe slot, 8-pin plug, 8-pin plug, 8-pin plug",
    "Leviathan 90: 560 W, 16 × 4000, PCIe slot, 16-pin plug",
    "Courier 10G: 10 W, 4 × 1000, PCIe slot",
    "Heron 4K: 12 W, 4 × 1000, PCIe slot",
    "Pigeon 7: 4 W, 1 × 1000, PCIe slot",
    "Lark Studio: 8 W, 1 × 1000, PCIe slot",
    "Octopus 8: 30 W, 4 × 1000, PCIe slot, drive plug",
    "Hare 1 TB: 5 W, 4 × 1000, M.2 socket",
    "Gazelle 2 TB: 7 W, 4 × 2000, M.2 socket",
    "Cheetah 4 TB: 11 W, 4 × 4000, M.2 socket",
    "Satchel 2 TB: 4 W, 1 × 600, drive bay, SATA port, drive plug",
    "Granary 12 TB: 9 W, 1 × 600, drive bay, SATA port, drive plug",
  ]
}

test "each processor has its lanes, and only these parts give a picture" {
  expect Processor.all.map(it => it.lanes) == [pcie(:gen4, 8), pcie(:gen5, 16), pcie(:gen5, 16)]
  expect Processor.all.filter(it => it.has_graphics) == [:ember]
  expect all_parts.filter(part => part.is_graphics())
    == [:card(:minnow), :card(:marlin), :card(:orca), :card(:leviathan)]
}

// A flag names its culprit by title.
test "no two models have the same title" {
  expect Set.of(all_parts.map(part => part.facts().title)).size == all_parts.size
}
