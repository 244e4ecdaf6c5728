// The flags, each with the part that's responsible.
import icons { Icon }
import ../reports/findings { Finding, condition, findings, missing, rivals, tone_of }
import ../reports/effects { effects }
import ../reports/fixes { Fix, fix_benched, fix_flag }
import ../reports/places { why_benched }
import ../reports/words { Tone, culprit, deed, listed }
import ../rules/flags { is_overloaded, watts_drawn }
import ../rules/machine { Item }
import ../workshop
import ./remarks { Remarks }

pub view Checkup() {
  live found = findings(workshop.machine)
  live needs = missing(workshop.machine)

  machine = workshop.machine

  <section class="checkup" aria-label="Checkup" tabindex="-1">
    <h2>"Checkup"</h2>
    if is_overloaded(machine) {
      supply = machine.chassis.supply
      <Notice tone={:off} headline="The whole computer would switch off under load">
        <p>
          <b>{supply.title}</b>
          " gives {supply.watts} W, and the parts draw {watts_drawn(machine)} W."
        </p>
      </Notice>
    }
    for finding in @found { <Flagged finding={finding}/> }
    for item in workshop.build.bench key item { <Benched item={item}/> }
    if not @needs.is_empty() {
      <Notice tone={:plain} headline="Not finished yet">
        <p>"It still needs {listed(@needs)}."</p>
      </Notice>
    } else if @found.is_empty() and workshop.build.bench.is_empty() and not is_overloaded(machine) {
      <Notice tone={:good} headline="Ready to build">
        <p>"Every part has room, power and its full speed."</p>
      </Notice>
    }
  </section>
}

view Flagged(finding: Finding) {
  live fixes = finding.flags.filter_map(flag => fix_flag(workshop.build, flag))

  (machine, one) = (workshop.machine, finding.seated)

  <Notice tone={tone_of(machine, one)} headline="{one.item.title()} {condition(machine, one)}">
    for i, flag in finding.flags key i {
      <p><b>{culprit(machine, flag)}</b>" {deed(flag)}"</p>
    }
    for rival in rivals(workshop.build, finding) key rival.item {
      <p><b>{rival.item.title()}</b>" has {rival.seat.socket.label}, which is faster."</p>
    }
    if @fixes.min_by(fix => fix.after.trouble()) is some(fix) {
      <FixButton fix={fix}/>
    } else {
      <small>"There's no easy move that mends this. Try different parts."</small>
    }
  </Notice>
}

view Benched(item: Item) {
  <Notice tone={:off} headline="{item.title()} is waiting on the bench">
    <p>{why_benched(workshop.machine, item.part)}</p>
    if fix_benched(workshop.build, item) is some(fix) { <FixButton fix={fix}/> }
    <div class="choices">
      <button
        class="small"
        aria-label="See places for {item.title()}"
        on.click={workshop.select(item)}
      >
        "See places"
      </button>
      <button
        class="small"
        aria-label="Remove {item.title()}"
        on.click={workshop.make(:remove(item))}
      >
        "Remove"
      </button>
    </div>
  </Notice>
}

view FixButton(fix: Fix) {
  costs = effects(workshop.build, fix.after).filter(remark => remark.tone is :slow | :off)

  <button
    class="small primary fix"
    on.click={workshop.move(fix.item, fix.to)}
    on.pointerenter={workshop.consider(:move(fix.item, fix.to))}
    on.pointerleave={workshop.consider(none)}
  >
    <Icon name={icons.wrench}/>
    "Move {fix.item.title()} to {fix.to.label}"
  </button>
  if not costs.is_empty() { <small>"The catch: "<Remarks remarks={costs}/></small> }
}

view Notice(tone: Tone, headline: Str, children: view()) {
  <article class="finding" data-tone={tone.name}>
    <h3>
      match tone {
        :plain => <Icon name={icons.circle_dashed}/>
        :good => <Icon name={icons.circle_check}/>
        :slow => <Icon name={icons.snail}/>
        :off => <Icon name={icons.power_off}/>
      }
      {headline}
    </h3>
    children()
  </article>
}
