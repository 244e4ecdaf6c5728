// The selected part, and each place that it could move to.
import icons { Icon }
import ../reports/findings { details }
import ../reports/offers { part_specs }
import ../reports/places { Place, places }
import ../rules/machine { Item }
import ../workshop
import ./remarks { Remarks }

pub view Inspector(item: Item) {
  // The column may have been scrolled down to a flag.
  task come_into_view {
    restart on item

    Window.scroll("verdicts", 0, 0)
  }

  machine = workshop.machine

  <section class="inspector" aria-label="Selected part" data-role={item.part.name}>
    <header>
      <h2>{item.title()}</h2>
      <button class="small" on.click={workshop.make(:remove(item))}>
        <Icon name={icons.trash_2}/>"Remove"
      </button>
      <button class="small ghost icon" aria-label="Close" on.click={workshop.select(none)}>
        <Icon name={icons.x}/>
      </button>
    </header>
    <small>{part_specs(item.part).join(" · ")}</small>
    if machine.find(item) is some(one) {
      said = details(machine, one)
      <p class="remark" data-tone={said.tone.name}>"It {said.text}."</p>
    } else {
      <p class="remark" data-tone="off">"It's waiting on the bench."</p>
    }
    <ul>
      for place in places(workshop.build, item) {
        <li><PlaceButton item={item} place={place}/></li>
      }
    </ul>
  </section>
}

view PlaceButton(item: Item, place: Place) {
  <button
    class="plain place"
    data-tone={place.tone().name}
    data-place={place.socket.name}
    aria-current={place.outcome is :current}
    aria-disabled={place.outcome is not :open(_)}
    on.click={workshop.move(item, place.socket)}
    on.pointerenter={workshop.consider(:move(item, place.socket))}
    on.pointerleave={workshop.consider(none)}
  >
    <b>"{place.socket.label} "</b>
    <span>
      match place.outcome {
        :current => "It's here now."
        :blocked(reason) => "{reason}"
        // The first remark only says that it moves here.
        :open([_]) => "Free, and does no harm."
        :open(remarks) => <Remarks remarks={remarks[1..]}/>
      }
    </span>
  </button>
}
