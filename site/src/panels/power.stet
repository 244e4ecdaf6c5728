// How much of the supply is used, and which of its plugs remain.
import ../catalog/sockets { Kind }
import ../rules/power { is_overloaded, watts_drawn }
import ../rules/seating { free_spots, spots_of }
import ../reports/words { distinct }
import ../workshop

pub view Power() {
  machine = workshop.machine
  (drawn, rated) = (watts_drawn(machine), machine.chassis.supply.watts)

  <section class="power" aria-label="Power">
    <h2>"Power " <span class="figure">"{drawn} of {rated} W"</span></h2>
    <div class="gauge" data-tone={if is_overloaded(machine) { "off" } else { "good" }}>
      <div style.width="{min(100, 100 * drawn / rated)}%"></div>
    </div>
    <ul>
      <Plugs kind={:card_plug} label="8-pin plugs"/>
      <Plugs kind={:dense_plug} label="16-pin plugs"/>
      <Plugs kind={:drive_plug} label="Drive plugs"/>
    </ul>
  </section>
}

view Plugs(kind: Kind, label: Str) {
  machine = workshop.machine
  plugs = spots_of(machine, kind)
  holders = distinct(plugs.filter_map(plug => machine.holder_of(plug.socket)?.item.title()))

  <li data-kind={kind.name}>
    <div>{label}<small>{holders.join(", ")}</small></div>
    <span class="plugs" aria-hidden="true">
      for plug in plugs { <i class.taken={not machine.is_free(plug)}></i> }
    </span>
    <span class="left">
      if plugs.is_empty() {
        "has none"
      } else {
        "{free_spots(machine, kind).size} of {plugs.size} left"
      }
    </span>
  </li>
}
