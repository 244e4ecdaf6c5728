// The shopping list, to read, copy, download or print.
import browser
import icons { Icon }
import extra/data_table { column }
import widgets/toasts
import ../reports/essentials { missing }
import ../reports/shopping { Line, as_text, shopping_list, total }
import ../reports/words { dollars, listed }
import ../workshop

pub view ShoppingList() {
  live lines = shopping_list(workshop.build)
  live columns = [
    column("name", "Part"),
    column("place", "Where it goes"),
    column("cables", "Cables", sortable: false),
    column("price", "Price", numeric: true),
  ]
  live table =
    data_table.table(@lines, line => "{line.title()} {line.noun}", @columns, is_paged: false)
  live needs = missing(workshop.machine)

  <section class="sheet shopping" id="shopping-list" aria-label="Shopping list">
    <header>
      <hgroup>
        <h2>"Shopping list"</h2>
        <p>"Every part and cable, and where it goes when you put it all together."</p>
      </hgroup>
      <div class="choices">
        <button on.click={copy_list()}><Icon name={icons.clipboard}/>"Copy"</button>
        <button on.click={Files.download(File([as_text(workshop.build)], "shopping-list.txt"))}>
          <Icon name={icons.download}/>"Download"
        </button>
        <button on.click={Window.print()}><Icon name={icons.printer}/>"Print"</button>
      </div>
    </header>
    <data_table.Table table={@table} label="Parts to buy">
      view cell(line, field) { <Cell line={line} field={field}/> }
    </data_table.Table>
    <p class="total">"Total " <b>{dollars(total(@lines))}</b></p>
    if not @needs.is_empty() {
      <p class="needs">"This computer still needs {listed(@needs)}."</p>
    }
  </section>
}

view Cell(line: Line, field: Str) {
  <div class="entry" data-field={field}>
    match field {
      "name" => {
        <b>{line.title()}</b>
        <small>{line.noun}</small>
      }
      "place" => {
        <span>{line.place}</span>
        for warning in line.warnings { <em>{warning}</em> }
      }
      "cables" => for cable in line.cables { <span>{cable}</span> }
      else => "{line.price_text()}"
    }
  </div>
}

action copy_list() {
  skip if running

  if await Clipboard.write(as_text(workshop.build)) {
    toasts.show("The list has been copied.", kind: :success)
  } else {
    toasts.show("This browser wouldn't copy the list. Try Download.", kind: :error)
  }
}
