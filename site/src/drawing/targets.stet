// Shows on the drawing where a part could go, and where a change would put things.
import ../reports/places { places }
import ../rules/machine { Item }
import ../workshop
import ./shapes { Plate }

// A socket that's taken isn't a button, since a click there is meant for the part that's in it.
// The inspector has the same moves for the keyboard.
pub view Targets(item: Item) {
  for place in places(workshop.build, item) if place.outcome is :open(_) {
    occupied = workshop.machine.seated.first_where(one => one.seat == place.spot)?.body()
    <Plate
      class="target"
      role="presentation"
      class.free={workshop.machine.is_free(place.spot)}
      data-target={place.socket.name}
      data-tone={place.tone().name}
      at={(occupied else place.spot.rect).grown(2)}
      corner={3.0}
      on.click={workshop.move(item, place.socket)}
      on.pointerenter={workshop.consider(:move(item, place.socket))}
      on.pointerleave={workshop.consider(none)}
    />
  }
}

pub view Ghosts() {
  change = workshop.considered else return
  after = workshop.build.after(change) catch _ { return }

  if after.machine.chassis != workshop.machine.chassis { return }
  for one in after.machine.seated key one.item {
    if workshop.machine.find(one.item)?.seat != one.seat {
      <Plate class="outline" data-role={one.item.part.name} at={one.body()} corner={2.5}/>
    }
  }
}
