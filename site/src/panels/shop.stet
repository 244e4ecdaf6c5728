// The shelves of parts. Each offer says what it would do to this build before it's chosen.
import icons { Icon }
import widgets/tabs
import ../reports/effects { effects }
import ../reports/offers { Offer, Shelf, offers }
import ../reports/words { dollars }
import ../rules/build { max_parts, replaces }
import ../workshop
import ./remarks { Remarks }

pub view Shop() {
  var shelf = Shelf.drives

  <section class="shelf" aria-label="Parts to choose from">
    <tabs.Tabs
      id="shelves"
      aria-label="Kinds of part"
      items={Shelf.all}
      selected={@shelf}
      on.select={@shelf = value}
    >
      view label(choice) {
        <ShelfIcon shelf={choice}/>
        {choice.label}
      }
    </tabs.Tabs>
    <tabs.Panel id="shelves">
      <ul>
        for offer in offers(@shelf, workshop.machine.chassis) { <OfferCard offer={offer}/> }
      </ul>
    </tabs.Panel>
  </section>
}

view OfferCard(offer: Offer) {
  live outcome = workshop.build.after(offer.change) catch _ { panic("only a move can fail") }

  build = workshop.build
  new = if offer.change is :add(part) { some(build.next_item(part)) } else { none }
  is_extra = new is some(item) and not replaces(item.part, item.part)
  is_chosen = if new is some(item) { not is_extra and item.number > 1 } else { @outcome == build }
  verb = if is_extra { "Add" } else if is_chosen { "Chosen" } else { "Choose" }

  <li
    class="offer"
    class.chosen={is_chosen}
    on.pointerenter={workshop.consider(offer.change)}
    on.pointerleave={workshop.consider(none)}
  >
    <h3>"{offer.title} " <span class="figure">{dollars(offer.price)}</span></h3>
    <button
      class="small"
      aria-label="{verb} {offer.title}"
      aria-disabled={@outcome == build}
      on.click={workshop.make(offer.change)}
    >
      {verb}
    </button>
    <small class="specs">{offer.specs.join(" · ")}</small>
    if @outcome != build {
      <p class="forecast"><Remarks remarks={effects(build, @outcome, subject: new)}/></p>
    } else if not is_chosen {
      <p class="forecast">"A build holds {max_parts} parts at most."</p>
    }
  </li>
}

view ShelfIcon(shelf: Shelf) {
  match shelf {
    :cases => <Icon name={icons.pc_case}/>
    :boards => <Icon name={icons.circuit_board}/>
    :supplies => <Icon name={icons.plug}/>
    :processors => <Icon name={icons.cpu}/>
    :coolers => <Icon name={icons.fan}/>
    :memory => <Icon name={icons.memory_stick}/>
    :graphics => <Icon name={icons.gpu}/>
    :cards => <Icon name={icons.ethernet_port}/>
    :drives => <Icon name={icons.hard_drive}/>
  }
}
