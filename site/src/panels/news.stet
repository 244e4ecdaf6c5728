// The line above the drawing. It says what a move would do, or else what the last change did.
import ../reports/places { outcome_at }
import ../workshop
import ./remarks { Remarks }

pub view News() {
  <p class="news" role="status">
    if workshop.considered is some(:move(item, socket)) {
      match outcome_at(workshop.build, item, socket) {
        :current => "{item.title()} stays where it is."
        :blocked(reason) => <span class="remark" data-tone="off">{reason}</span>
        :open(remarks) => <Remarks remarks={remarks}/>
      }
    } else if workshop.news.is_empty() and workshop.is_stand_in {
      <span class="remark" data-tone="off">
        "Your saved build couldn't be read, so this is an example."
      </span>
    } else if workshop.news.is_empty() {
      <span class="muted">
        "Add parts from the shelves. Click or drag one in the case to move it."
      </span>
    } else {
      <Remarks remarks={workshop.news}/>
    }
  </p>
}
