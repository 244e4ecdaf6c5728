// A map of the data lanes, with a mark for each lane.
import ../reports/lanes { Lanes, all_lanes, small_print }
import ../reports/words { link_text }
import ../workshop

pub view LaneMap() {
  live rows = all_lanes(workshop.machine)

  <section class="sheet lane-map" aria-label="Data lanes">
    <header>
      <hgroup>
        <h2>"Who gets the data lanes"</h2>
        <p>
          "Data travels in lanes. ×4 means four of them, and each generation doubles their speed. "
          "A board has more sockets than it has lanes for, so some sockets share."
        </p>
      </hgroup>
      <ul class="legend">
        <li><i class="lane used"></i>"In use"</li>
        <li><i class="lane"></i>"Spare"</li>
        <li><i class="lane lost"></i>"Lost to another part"</li>
      </ul>
    </header>
    <div class="sources">
      <Source title="From the processor" rows={@rows.filter(row => row.spot.is_direct)}/>
      <Source
        title="From the chipset"
        rows={@rows.filter(row => not row.spot.is_direct and row.socket.kind != :sata)}
      />
      <Source title="For drives in bays" rows={@rows.filter(row => row.socket.kind == :sata)}/>
    </div>
  </section>
}

view Source(title: Str, rows: [Lanes]) {
  <div>
    <h3>{title}</h3>
    <ul>
      for row in rows { <SocketLanes row={row}/> }
    </ul>
  </div>
}

view SocketLanes(row: Lanes) {
  (tone, status) = row.status(workshop.machine)
  warning = small_print(workshop.machine, row.socket)

  <li data-lanes={row.socket.name} data-tone={tone.name}>
    <div><b>{row.socket.label}</b>" "<small>{link_text(row.wiring)}</small></div>
    <span class="lanes" role="img" aria-label="{row.used} of {row.wiring.width} in use">
      for lane in 0..row.wiring.width {
        <i class="lane" class.used={lane < row.used} class.lost={lane >= row.left}></i>
      }
    </span>
    <p class="holder">{status}</p>
    if not warning.is_empty() { <small class="small-print">{warning}</small> }
  </li>
}
