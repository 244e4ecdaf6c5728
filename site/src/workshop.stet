// The build that's on the page, and its history. It's saved in the browser at each change.
import storage
import extra/undo
import ./catalog/sockets { Socket }
import ./reports/effects { effects }
import ./reports/places { outcome_at }
import ./reports/words { Remark }
import ./rules/build { Build, Change }
import ./rules/build_code
import ./rules/examples { Example }
import ./rules/kits { Piece, kit_of }
import ./rules/machine { Item }

const first_build = build_code.write(Example.vanishing_drive.build())

live saved = storage.slot(
  "build",
  first_build,
  from_text: checked_code,
  to_text: plain_text,
  on.outside_change: forget(),
)

var history = undo.History<Text>.new()

// What the last change did.
pub var news = List<Remark>()

var picked: Item? = none

// The change that the pointer is resting on, which the drawing previews.
pub var considered: Change? = none

// The parts that no plan may swap. Each is in the build.
pub var kept = List<Piece>()

pub live build = build_code.read(@saved.value) else panic("an unchecked code was saved")
pub live machine = @build.machine
pub live selected = @build.items().first_where(item => item == @picked)
pub live has_saved_build = @saved.found is not none
pub live can_undo = @history.can_undo()
pub live can_redo = @history.can_redo()

// Whether the first example is standing in for a saved build that couldn't be read.
pub live is_stand_in = @saved.is_unreadable and not @has_saved_build

fn checked_code(text: Str) -> Text? {
  if build_code.read(text) is none { none } else { text }
}

fn plain_text(code: Text) -> Text { code }

pub fn make(change: Change) {
  next = @build.after(change) catch _ { return }
  change_to(next)
}

pub fn change_to(next: Build) {
  if next != @build { save(next, effects(@build, next)) }
}

pub fn move(item: Item, to: Socket) {
  match outcome_at(@build, item, to) {
    :current => {}
    :blocked(reason) =>
      @news = [Remark { tone: :off, text: "{item.title()} can't go there. {reason}" }]
    :open(_) => make(:move(item, to))
  }
}

pub fn select(item: Item?) {
  @picked = item
  @considered = none
}

pub fn consider(change: Change?) { @considered = change }

pub fn keep(piece: Piece, is_kept: Bool) {
  @kept = kit_of(@build).pieces().filter(it => if it == piece { is_kept } else { @kept.has(it) })
}

pub fn start_from(next: Build, message: Str) {
  select(none)

  // A stand-in isn't saved, so choosing that very build is still a change.
  if next != @build or @is_stand_in { save(next, [Remark { tone: :plain, text: message }]) }
}

fn save(next: Build, take remarks: List<Remark>) {
  @history.record(@saved.value)
  @saved.set(build_code.write(next))
  announce(remarks)
}

fn announce(take remarks: List<Remark>) {
  @news = remarks

  // A later part may get the number of one that has gone, and mustn't come up selected.
  select(@selected)

  // Nor may a part that has been replaced come back ticked.
  @kept = kit_of(@build).pieces().filter(piece => @kept.has(piece))
}

pub fn step_back() {
  var code = copy @saved.value
  if @history.undo(edit code) { restore(code, "Undone.") }
}

pub fn step_forward() {
  var code = copy @saved.value
  if @history.redo(edit code) { restore(code, "Redone.") }
}

fn restore(code: Str, message: Str) {
  @saved.set(code)
  announce([Remark { tone: :plain, text: message }])
}

// Once another tab has changed the build, Undo here would erase its work.
fn forget() {
  @history.clear()
  announce([])
}
