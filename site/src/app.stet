import ./drawing/cutaway { Cutaway }
import ./panels/checkup { Checkup }
import ./panels/lane_map { LaneMap }
import ./panels/power { Power }

view Page() {
  <div class="app dark">
    <header class="top">
      <hgroup>
        <h1>"Cutaway"</h1>
        <p>"See what each computer part takes from the others, before you buy it."</p>
      </hgroup>
    </header>
    <main>
      <div class="workspace">
        <section class="stage" aria-label="Your computer"><Cutaway/></section>
        <div class="verdicts">
          <Checkup/>
          <Power/>
        </div>
      </div>
      <LaneMap/>
    </main>
  </div>
}
