import ./drawing/cutaway { Cutaway }

view Page() {
  <div class="app dark">
    <header class="top">
      <hgroup>
        <h1>"Cutaway"</h1>
        <p>"See what each computer part takes from the others, before you buy it."</p>
      </hgroup>
    </header>
    <main>
      <div class="workspace">
        <section class="stage" aria-label="Your computer"><Cutaway/></section>
      </div>
    </main>
  </div>
}
