import ../rules/helpers { Step, crowded_then }

// The flags start from each part, and this file from each socket, so each checks the other.
test "a part uses all that it can of what its socket has left" (steps: List<Step>) {
  machine = crowded_then(steps).machine
  for row in all_lanes(machine) {
    wanted = machine.holder_of(row.socket)?.item.part.full_speed().width else 0
    expect row.used == min(wanted, row.left)
  }
}
