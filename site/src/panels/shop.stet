// The shelves of parts. Each offer says what it would do to this build before it's chosen.
import icons { Icon }
import widgets/tabs
import ../reports/effects { effects }
import ../reports/offers { Offer, Shelf, offers }
import ../reports/words { dollars }
import ../rules/build { Change, max_parts }
import ../workshop
import ./remarks { Remarks }

pub view Shop() {
  var shelf = Shelf.drives

  <section class="shelf" aria-label="Parts to choose from">
    <tabs.Tabs
      id="shelves"
      aria-label="Kinds of part"
      items={Shelf.all}
      selected={@shelf}
      on.select={@shelf = value}
    >
      view label(choice) {
        <ShelfIcon shelf={choice}/>
        {choice.label}
      }
    </tabs.Tabs>
    <tabs.Panel id="shelves">
      <p class="advice">{@shelf.advice()}</p>
      <ul>
        for offer in offers(@shelf, workshop.machine.chassis) { <OfferCard offer={offer}/> }
      </ul>
    </tabs.Panel>
  </section>
}

view OfferCard(offer: Offer) {
  build = workshop.build

  <li class="offer" class.chosen={offer.is_chosen(build)}>
    <h3>"{offer.title} " <span class="figure">{dollars(offer.price)}</span></h3>
    <small class="specs">
      for fact in offer.specs { <span>{fact}</span> }
    </small>
    if offer.swap_in(build) is some(swap) {
      <Choice verb="Swap in" title={offer.title} change={swap}/>
    }
    <Choice
      verb={offer.verb(build)}
      title={offer.title}
      change={offer.change}
      is_chosen={offer.is_chosen(build)}
    />
  </li>
}

view Choice(verb: Str, title: Str, change: Change, is_chosen: Bool = false) {
  live outcome = workshop.build.after(change) catch _ { panic("only a move can fail") }

  build = workshop.build

  <div
    class="choice"
    on.pointerenter={workshop.consider(change)}
    on.pointerleave={workshop.consider(none)}
  >
    <p class="forecast">
      if is_chosen {
        "This is the one that you have."
      } else if @outcome == build {
        "A build holds {max_parts} parts at most."
      } else {
        new = @outcome.items().first_where(item => not build.items().has(item))
        <Remarks remarks={effects(build, @outcome, subject: new)}/>
      }
    </p>
    <button
      class="small"
      aria-label="{verb} {title}"
      aria-disabled={@outcome == build}
      on.click={workshop.make(change)}
    >
      {verb}
    </button>
  </div>
}

view ShelfIcon(shelf: Shelf) {
  match shelf {
    :cases => <Icon name={icons.pc_case}/>
    :boards => <Icon name={icons.circuit_board}/>
    :supplies => <Icon name={icons.plug}/>
    :processors => <Icon name={icons.cpu}/>
    :coolers => <Icon name={icons.fan}/>
    :memory => <Icon name={icons.memory_stick}/>
    :graphics => <Icon name={icons.gpu}/>
    :cards => <Icon name={icons.ethernet_port}/>
    :drives => <Icon name={icons.hard_drive}/>
  }
}
