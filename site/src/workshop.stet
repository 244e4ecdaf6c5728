// The build that's on the page, and its history. It's saved in the browser at each change.
import storage
import extra/undo
import ./reports/effects { effects }
import ./reports/words { Remark }
import ./rules/build { Build, Change }
import ./rules/build_code
import ./rules/examples { Example }

const first_build = build_code.write(Example.vanishing_drive.build())

live saved = storage.slot(
  "build",
  first_build,
  from_text: checked_code,
  to_text: plain_text,
  on.outside_change: forget(),
)

var history = undo.History<Text>.new()

// What the last change did.
pub var news = List<Remark>()

pub live build = build_code.read(@saved.value) else panic("an unchecked code was saved")
pub live machine = @build.machine
pub live can_undo = @history.can_undo()
pub live can_redo = @history.can_redo()

fn checked_code(text: Str) -> Text? {
  if build_code.read(text) is none { none } else { text }
}

fn plain_text(code: Text) -> Text { code }

pub fn make(change: Change) {
  next = @build.after(change) catch _ { return }
  if next != @build { save(next, effects(@build, next)) }
}

fn save(next: Build, take remarks: List<Remark>) {
  @history.record(@saved.value)
  @saved.set(build_code.write(next))
  @news = remarks
}

pub fn step_back() {
  var code = copy @saved.value
  if @history.undo(edit code) { restore(code, "Undone.") }
}

pub fn step_forward() {
  var code = copy @saved.value
  if @history.redo(edit code) { restore(code, "Redone.") }
}

fn restore(code: Str, message: Str) {
  @saved.set(code)
  @news = [Remark { tone: :plain, text: message }]
}

// Once another tab has changed the build, Undo here would erase its work.
fn forget() {
  @history.clear()
  @news = []
}
