// A link holds a whole build, so sharing one needs no server.
import browser
import router
import widgets/dialog
import widgets/toasts
import ./rules/build_code
import ./workshop

pub action copy_link() {
  skip if running

  here = window.location
  link = "{here.protocol}//{here.host}{here.pathname}?build={build_code.write(workshop.build)}"
  if await Clipboard.write(link) {
    toasts.show("A link to this build has been copied.", kind: :success)
  } else {
    toasts.show("This browser wouldn't copy the link. It's {link}", kind: :error, duration: 0s)
  }
}

// The code is taken out of the address, or a reload would bring it back over any later changes.
pub fn open_linked_build() {
  code = router.query("build") else return
  router.replace("?")
  linked = build_code.read(code) else {
    toasts.show("That link's build couldn't be read, so nothing has changed.", kind: :error)
    return
  }

  if linked != workshop.build and workshop.has_saved_build {
    detail = "It takes the place of the build that's saved in this browser."
    if not await dialog.confirm(
      "Open the shared build?",
      detail: detail,
      accept: "Open it",
      decline: "Keep mine",
    ) {
      return
    }
  }

  workshop.start_from(linked, "This is the build from your link.")
}
