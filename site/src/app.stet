// A computer builder that shows what each part takes from the others.
import widgets/dialog
import widgets/shortcuts { Command }
import widgets/toasts
import widgets/tooltips
import ./drawing/cutaway { Cutaway }
import ./panels/checkup { Checkup }
import ./panels/inspector { Inspector }
import ./panels/lane_map { LaneMap }
import ./panels/news { News }
import ./panels/planner { Planner }
import ./panels/power { Power }
import ./panels/shop { Shop }
import ./panels/shopping_list { ShoppingList }
import ./panels/toolbar { Toolbar }
import ./sharing
import ./workshop

type Shortcut = undo | redo | deselect | remove

const commands: List<Command<Shortcut>> = [
  Command { id: :undo, label: "Undo", keys: "mod+z" },
  Command { id: :redo, label: "Redo", keys: "mod+shift+z" },
  Command { id: :deselect, label: "Put the part down", keys: "escape" },
  Command { id: :remove, label: "Remove the part", keys: "delete" },
]

fn run(shortcut: Shortcut) {
  match shortcut {
    :undo => workshop.step_back()
    :redo => workshop.step_forward()
    :deselect => workshop.select(none)
    :remove => if workshop.selected is some(item) { workshop.make(:remove(item)) }
  }
}

view Page() {
  var listener = shortcuts.Listener()

  task follow_link { await sharing.open_linked_build() }

  <div class="app dark" on.keydown={if @listener.press(event, commands) is some(id) { run(id) }}>
    <header class="top">
      <hgroup>
        <h1>"Cutaway"</h1>
        <p>"See what each computer part takes from the others, before you buy it."</p>
      </hgroup>
      <Toolbar/>
    </header>
    <main>
      <div class="workspace">
        <Shop/>
        <Stage/>
        <div class="verdicts" id="verdicts" tabindex="-1">
          if workshop.selected is some(item) { <Inspector item={item}/> }
          <Checkup/>
          <Power/>
        </div>
      </div>
      <LaneMap/>
      <ShoppingList/>
    </main>
    <Planner/>
    <dialog.ConfirmDialog/>
    <toasts.ToastList/>
    <tooltips.Tooltips/>
  </div>
}

view Stage() {
  <section class="stage" aria-label="Your computer">
    <News/>
    <Cutaway/>
    <ul class="legend" aria-label="Key to the drawing">
      <li><i class="wire" data-kind="main_plug"></i>"Board power"</li>
      <li><i class="wire" data-kind="card_plug"></i>"Card power"</li>
      <li><i class="wire" data-kind="drive_plug"></i>"Drive power"</li>
      <li><i class="wire" data-kind="sata"></i>"SATA data"</li>
      <li><i class="hatched"></i>"Covered"</li>
      <li><i class="wire taking"></i>"Takes lanes"</li>
    </ul>
  </section>
}
