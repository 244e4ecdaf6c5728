// The proofs take the boards as given, so a share that was dropped would take its flag with it.
// These tests hold a second copy of each board's manual. To change a board, change both.
import ../reports/words { link_text }

fn carried(socket: Socket, speed: Speed) -> Text {
  if socket.kind == :memory { "{speed.total()} MT/s" } else { link_text(speed) }
}

// A line for each socket, so that one which is added or lost shows too.
fn wiring_of(board: Board) -> List<Text> {
  board.spots().sorted_by(spot => Int(spot.socket)).map(spot => {
    var line = "{spot.socket.label}"
    if spot.wiring is some(speed) { line.add(": {carried(spot.socket, speed)}") }
    if spot.size > 0 { line.add(", ×{spot.size} long") }
    if spot.is_direct { line.add(", from the processor") }
    line
  })
}

fn shares_of(board: Board) -> List<Text> {
  board.shares()
    .map(it => "{it.filled.label} leaves {it.affected.label} {carried(it.affected, it.cap)}")
}

test "the Islet Mini is wired as its manual says" {
  expect wiring_of(:islet) == [
    "CPU socket",
    "Cooler mount",
    "Memory A1: 6400 MT/s",
    "Memory B1: 6400 MT/s",
    "PCIe 1: Gen 4 ×16, ×16 long, from the processor",
    "M.2 A: Gen 4 ×4, from the processor",
    "M.2 B: Gen 3 ×4",
    "SATA 1: 600 MB/s",
    "SATA 2: 600 MB/s",
    "Fan 1",
    "Fan 2",
  ]
  expect shares_of(:islet) == ["M.2 B leaves SATA 2 off"]
}

test "the Harbor Micro is wired as its manual says" {
  expect wiring_of(:harbor) == [
    "CPU socket",
    "Cooler mount",
    "Memory A1: 6400 MT/s",
    "Memory A2: 6400 MT/s",
    "Memory B1: 6400 MT/s",
    "Memory B2: 6400 MT/s",
    "PCIe 1: Gen 4 ×16, ×16 long, from the processor",
    "PCIe 2: Gen 3 ×1, ×1 long",
    "PCIe 3: Gen 3 ×1, ×1 long",
    "PCIe 4: Gen 3 ×4, ×16 long",
    "M.2 A: Gen 4 ×4, from the processor",
    "M.2 B: Gen 3 ×4",
    "SATA 1: 600 MB/s",
    "SATA 2: 600 MB/s",
    "SATA 3: 600 MB/s",
    "SATA 4: 600 MB/s",
    "Fan 1",
    "Fan 2",
  ]
  expect shares_of(:harbor) == [
    "Memory A1 leaves Memory A2 4800 MT/s",
    "Memory A2 leaves Memory A1 4800 MT/s",
    "Memory B1 leaves Memory B2 4800 MT/s",
    "Memory B2 leaves Memory B1 4800 MT/s",
    "M.2 B leaves PCIe 4 off",
    "PCIe 3 leaves PCIe 4 Gen 3 ×2",
  ]
}

test "the Mainland Plus is wired as its manual says" {
  expect wiring_of(:mainland) == [
    "CPU socket",
    "Cooler mount",
    "Memory A1: 6400 MT/s",
    "Memory A2: 6400 MT/s",
    "Memory B1: 6400 MT/s",
    "Memory B2: 6400 MT/s",
    "PCIe 1: Gen 4 ×16, ×16 long, from the processor",
    "PCIe 2: Gen 3 ×1, ×1 long",
    "PCIe 3: Gen 4 ×4, ×16 long",
    "PCIe 4: Gen 3 ×1, ×1 long",
    "PCIe 5: Gen 3 ×4, ×4 long",
    "M.2 A: Gen 5 ×4, from the processor",
    "M.2 B: Gen 4 ×4",
    "M.2 C: Gen 4 ×4",
    "SATA 1: 600 MB/s",
    "SATA 2: 600 MB/s",
    "SATA 3: 600 MB/s",
    "SATA 4: 600 MB/s",
    "Fan 1",
    "Fan 2",
  ]
  expect shares_of(:mainland) == [
    "Memory A1 leaves Memory A2 4800 MT/s",
    "Memory A2 leaves Memory A1 4800 MT/s",
    "Memory B1 leaves Memory B2 4800 MT/s",
    "Memory B2 leaves Memory B1 4800 MT/s",
    "M.2 B leaves SATA 1 off",
    "M.2 B leaves SATA 2 off",
    "M.2 C leaves PCIe 3 off",
    "PCIe 4 leaves PCIe 5 Gen 3 ×2",
  ]
}

test "the Continent Pro is wired as its manual says" {
  expect wiring_of(:continent) == [
    "CPU socket",
    "Cooler mount",
    "Memory A1: 6400 MT/s",
    "Memory A2: 6400 MT/s",
    "Memory B1: 6400 MT/s",
    "Memory B2: 6400 MT/s",
    "PCIe 1: Gen 5 ×16, ×16 long, from the processor",
    "PCIe 2: Gen 4 ×1, ×1 long",
    "PCIe 3: Gen 5 ×8, ×16 long, from the processor",
    "PCIe 4: Gen 4 ×4, ×16 long",
    "M.2 A: Gen 5 ×4, from the processor",
    "M.2 B: Gen 5 ×4, from the processor",
    "M.2 C: Gen 4 ×4",
    "SATA 1: 600 MB/s",
    "SATA 2: 600 MB/s",
    "SATA 3: 600 MB/s",
    "SATA 4: 600 MB/s",
    "SATA 5: 600 MB/s",
    "SATA 6: 600 MB/s",
    "Fan 1",
    "Fan 2",
  ]
  expect shares_of(:continent) == [
    "Memory A1 leaves Memory A2 5600 MT/s",
    "Memory A2 leaves Memory A1 5600 MT/s",
    "Memory B1 leaves Memory B2 5600 MT/s",
    "Memory B2 leaves Memory B1 5600 MT/s",
    "PCIe 3 leaves PCIe 1 Gen 5 ×8",
    "M.2 B leaves PCIe 1 Gen 5 ×8",
    "M.2 B leaves PCIe 3 Gen 5 ×4",
    "PCIe 4 leaves M.2 C Gen 4 ×2",
    "M.2 C leaves SATA 5 off",
    "M.2 C leaves SATA 6 off",
  ]
}

test "every board has its manual above" {
  expect Board.all == [:islet, :harbor, :mainland, :continent]
}
