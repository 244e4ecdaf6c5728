// The buttons that act on the whole build.
import icons { Icon }
import ../reports/shopping { shopping_list, total }
import ../reports/words { dollars }
import ../workshop

pub view Toolbar() {
  <div class="toolbar">
    <button
      class="ghost icon"
      aria-label="Undo"
      data-tip="Undo"
      disabled={not workshop.can_undo}
      on.click={workshop.step_back()}
    >
      <Icon name={icons.undo_2}/>
    </button>
    <button
      class="ghost icon"
      aria-label="Redo"
      data-tip="Redo"
      disabled={not workshop.can_redo}
      on.click={workshop.step_forward()}
    >
      <Icon name={icons.redo_2}/>
    </button>
    <button class="primary" on.click={Window.scroll_to("shopping-list")}>
      <Icon name={icons.shopping_cart}/>
      "List "
      <b>{dollars(total(shopping_list(workshop.build)))}</b>
    </button>
  </div>
}
