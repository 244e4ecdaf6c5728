// Make it work, and its plans. They're only worked out while they're on show.
import icons { Icon }
import widgets/dialog
import ../reports/plan_words { Figure, costs, moves, summary, the_rest, titled_plans, totals }
import ../reports/plans { Plan, answer, has_problem }
import ../rules/kits { kit_of }
import ../workshop

var is_open = false

pub view PlannerButton() {
  if has_problem(workshop.build) {
    <button class="primary make-it-work" aria-haspopup="dialog" on.click={@is_open = true}>
      <Icon name={icons.wand_sparkles}/>"Make it work"
    </button>
  }
}

pub view Planner() {
  if @is_open { <PlanDialog/> }
}

fn close() {
  @is_open = false

  // The button that the focus would go back to has gone.
  if not has_problem(workshop.build) { Window.focus("checkup") }
}

fn choose(plan: Plan) {
  workshop.change_to(plan.build)
  close()
}

view PlanDialog() {
  live shown = answer(workshop.build, workshop.kept)

  <dialog.Dialog class="planner" aria-label="Plans for this build" on.close={close()}>
    <header>
      <h2>"Plans for this build"</h2>
      <button class="small ghost icon" aria-label="Close the plans" on.click={close()}>
        <Icon name={icons.x}/>
      </button>
    </header>
    if @shown is not :nothing_to_mend { <Ticks/> }
    <p class="summary" role="status">{summary(@shown, workshop.kept).join(" ")}</p>
    <div class="plans">
      for entry in titled_plans(@shown) key entry.0 { <PlanCard title={entry.0} plan={entry.1}/> }
    </div>
  </dialog.Dialog>
}

view Ticks() {
  <fieldset class="ticks">
    <legend>"Set on a part? No plan swaps one that's ticked."</legend>
    for piece in kit_of(workshop.build).pieces() key piece.name {
      <label>
        <input
          type="checkbox"
          checked={workshop.kept.has(piece)}
          on.change={workshop.keep(piece, checked)}
        />
        "Keep {piece.title()}"
      </label>
    }
  </fieldset>
}

view PlanCard(title: Str, plan: Plan) {
  <section class="plan" aria-label={title}>
    <h3>{title}</h3>
    <Figures class="costs" figures={costs(workshop.build, plan)}/>
    <Figures class="totals" figures={totals(plan)}/>
    <ul>
      for i, move in moves(workshop.build, plan) key i { <li>{move}</li> }
      if the_rest(workshop.build, plan) is some(rest) { <li class="muted">{rest}</li> }
    </ul>
    <button class="primary" on.click={choose(plan)}>"Use this plan"</button>
  </section>
}

view Figures(figures: [Figure], ...dl) {
  <dl ...>
    for figure in figures {
      <div><dt>"{figure.label} "</dt><dd>{figure.value}</dd></div>
    }
  </dl>
}
