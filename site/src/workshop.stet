// The build that's on the page. It's saved in the browser at each change.
import storage
import ./rules/build_code
import ./rules/examples { Example }

const first_build = build_code.write(Example.vanishing_drive.build())

live saved = storage.slot("build", first_build, from_text: checked_code, to_text: plain_text)

pub live build = build_code.read(@saved.value) else panic("an unchecked code was saved")
pub live machine = @build.machine

fn checked_code(text: Str) -> Text? {
  if build_code.read(text) is none { none } else { text }
}

fn plain_text(code: Text) -> Text { code }
