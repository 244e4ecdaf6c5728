// The buttons that act on the whole build.
import icons { Icon }
import widgets/menus
import ../reports/shopping { shopping_list, total }
import ../reports/words { dollars }
import ../rules/build { Build }
import ../rules/chassis { Chassis }
import ../rules/examples { Example }
import ../sharing
import ../workshop

const empty_build = Build(Chassis { case: :townhouse, board: :mainland, supply: :dynamo })

fn start_from(build: Build, title: Str) {
  workshop.start_from(build, "{title}. Undo brings back what you had.")
}

pub view Toolbar() {
  <div class="toolbar">
    <button
      class="ghost icon"
      aria-label="Undo"
      data-tip="Undo"
      disabled={not workshop.can_undo}
      on.click={workshop.step_back()}
    >
      <Icon name={icons.undo_2}/>
    </button>
    <button
      class="ghost icon"
      aria-label="Redo"
      data-tip="Redo"
      disabled={not workshop.can_redo}
      on.click={workshop.step_forward()}
    >
      <Icon name={icons.redo_2}/>
    </button>
    <menus.Menu class="ghost">
      view label() {
        <Icon name={icons.lightbulb}/>
        "Examples"
      }
      for example in Example.all {
        <menus.MenuItem on.click={start_from(example.build(), example.title)}>
          {example.title}
        </menus.MenuItem>
      }
    </menus.Menu>
    <button class="ghost" on.click={start_from(empty_build, "An empty case")}>
      <Icon name={icons.package_open}/>"Start empty"
    </button>
    <button class="ghost" on.click={sharing.copy_link()}><Icon name={icons.link}/>"Share"</button>
    <button class="primary" on.click={Window.scroll_to("shopping-list")}>
      <Icon name={icons.shopping_cart}/>
      "List "
      <b>{dollars(total(shopping_list(workshop.build)))}</b>
    </button>
  </div>
}
