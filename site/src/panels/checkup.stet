// The flags, each with the part that's responsible.
import icons { Icon }
import ../reports/findings { Finding }
import ../reports/effects { effects }
import ../reports/fixes { Fix, fix_benched, fix_flags }
import ../reports/notices { Notice, notices }
import ../reports/places { rivals }
import ../rules/machine { Item }
import ../workshop
import ./planner { PlannerButton }
import ./remarks { Remarks }

pub view Checkup() {
  live shown = notices(workshop.build)

  <section class="checkup" id="checkup" aria-label="Checkup" tabindex="-1">
    <h2>"Checkup"</h2>
    <PlannerButton/>
    for notice in @shown key (notice.topic.name, notice.topic.item()) {
      <NoticeCard notice={notice}/>
    }
  </section>
}

view NoticeCard(notice: Notice) {
  <article class="finding" data-tone={notice.tone.name}>
    <h3>
      match notice.tone {
        :plain => <Icon name={icons.circle_dashed}/>
        :good => <Icon name={icons.circle_check}/>
        :slow => <Icon name={icons.snail}/>
        :off => <Icon name={icons.power_off}/>
      }
      {notice.headline}
    </h3>
    for i, blame in notice.blames key i { <p><b>{blame.culprit}</b>" {blame.deed}"</p> }
    if notice.detail is some(detail) { <p>{detail}</p> }
    if notice.topic is :flagged(finding) { <FlagAdvice finding={finding}/> }
    if notice.topic is :benched(item) { <BenchAdvice item={item}/> }
  </article>
}

view FlagAdvice(finding: Finding) {
  live offered = fix_flags(workshop.build, finding.flags)

  for rival in rivals(workshop.build, finding) key rival.item {
    <p><b>{rival.item.title()}</b>" has {rival.seat.socket.label}, which is faster."</p>
  }
  if @offered is some(fix) {
    <FixButton fix={fix}/>
  } else {
    <small>"There's no easy move that mends this. Try “Make it work”, above."</small>
  }
}

view BenchAdvice(item: Item) {
  if fix_benched(workshop.build, item) is some(fix) { <FixButton fix={fix}/> }
  <div class="choices">
    <button
      class="small"
      aria-label="See places for {item.title()}"
      on.click={workshop.select(item)}
    >
      "See places"
    </button>
    <button
      class="small"
      aria-label="Remove {item.title()}"
      on.click={workshop.make(:remove(item))}
    >
      "Remove"
    </button>
  </div>
}

view FixButton(fix: Fix) {
  costs = effects(workshop.build, fix.after).filter(remark => remark.tone is :slow | :off)

  <button
    class="small primary fix"
    on.click={workshop.move(fix.item, fix.to)}
    on.pointerenter={workshop.consider(:move(fix.item, fix.to))}
    on.pointerleave={workshop.consider(none)}
  >
    <Icon name={icons.wrench}/>
    "Move {fix.item.title()} to {fix.to.label}"
  </button>
  if not costs.is_empty() { <small>"The catch: "<Remarks remarks={costs}/></small> }
}
