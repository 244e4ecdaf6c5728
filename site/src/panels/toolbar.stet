// The buttons that act on the whole build.
import icons { Icon }
import widgets/dialog
import widgets/menus
import ../reports/shopping { shopping_list, total }
import ../reports/words { dollars }
import ../rules/build { Build }
import ../rules/chassis { Chassis }
import ../rules/examples { Example }
import ../sharing
import ../workshop

const empty_build = Build(Chassis { case: :townhouse, board: :mainland, supply: :dynamo })

// Whether the toolbar could bring this build back at any time.
fn is_ready_made(build: Build) -> Bool {
  build == empty_build or Example.all.any(example => example.build() == build)
}

action start_from(build: Build, title: Text) {
  skip if running

  if not is_ready_made(workshop.build) {
    is_agreed = await dialog.confirm(
      "Replace your build?",
      detail: "Undo brings it back, but not after a reload. To keep it, Share it first.",
      accept: "Replace it",
      decline: "Keep mine",
    )
    if not is_agreed { return }
  }

  workshop.start_from(build, "{title}. Undo brings back what you had.")
}

pub view Toolbar() {
  <div class="toolbar">
    <button
      class="ghost icon"
      aria-label="Undo"
      data-tip="Undo"
      disabled={not workshop.can_undo}
      on.click={workshop.step_back()}
    >
      <Icon name={icons.undo_2}/>
    </button>
    <button
      class="ghost icon"
      aria-label="Redo"
      data-tip="Redo"
      disabled={not workshop.can_redo}
      on.click={workshop.step_forward()}
    >
      <Icon name={icons.redo_2}/>
    </button>
    <menus.Menu class="ghost">
      view label() {
        <Icon name={icons.lightbulb}/>
        "Examples"
      }
      for example in Example.all {
        <menus.MenuItem on.click={start_from(example.build(), example.title)}>
          {example.title}
        </menus.MenuItem>
      }
    </menus.Menu>
    <button class="ghost" on.click={start_from(empty_build, "An empty case")}>
      <Icon name={icons.package_open}/>"Start empty"
    </button>
    <button class="ghost" on.click={sharing.copy_link()}><Icon name={icons.link}/>"Share"</button>
    <button class="primary" on.click={Window.scroll_to("shopping-list")}>
      <Icon name={icons.shopping_cart}/>
      "List "
      <b>{dollars(total(shopping_list(workshop.build)))}</b>
    </button>
  </div>
}
