/* The header, and where each panel goes. */
body, .app { background: var(--ink) }
main { padding: 0; max-width: none }

.top {
  display: flex;
  flex-wrap: wrap;
  align-items: center;
  gap: .5rem 1rem;
  min-height: 60px;
  padding: .5rem 1rem;
  border-bottom: 1px solid var(--line);
}

.top hgroup { display: flex; flex: 1; align-items: baseline; gap: .9rem }
.top h1 { font-size: 1.45rem; letter-spacing: -.03em; color: var(--good); white-space: nowrap }
.top p { margin: 0; color: var(--soft) }

.stage {
  display: flex;
  flex-direction: column;
  align-items: center;
  justify-content: space-between;
  gap: .4rem;
  min-width: 0;
  padding: .7rem 1rem;
  background:
    radial-gradient(closest-side, #1b2c4066, transparent),
    radial-gradient(#ffffff12 1px, transparent 1px) 0 0 / 20px 20px;
}

.workspace {
  display: grid;
  grid-template: "shelf stage verdicts" / minmax(290px, 23%) minmax(0, 1fr) minmax(300px, 25%);
  min-height: calc(100dvh - 60px);
  border-bottom: 1px solid var(--line);
}

.stage { grid-area: stage }

/* The side columns take their height from the drawing, and scroll by themselves. */
.shelf, .verdicts { contain: size; overflow-y: auto; padding: 1rem; background: var(--panel); scrollbar-width: thin }
.shelf { grid-area: shelf; border-right: 1px solid var(--line) }
.verdicts { grid-area: verdicts; display: flex; flex-direction: column; gap: 1.6rem; border-left: 1px solid var(--line) }

.toolbar { display: flex; flex-wrap: wrap; align-items: center; gap: .25rem }

/* Its height is fixed, so that the drawing holds still while a part is dragged. */
.news { height: 2.9em; max-width: 44rem; margin: 0; overflow-y: auto; align-content: center; line-height: 1.4; text-align: center; scrollbar-width: thin }
.news [data-tone=plain] { color: inherit }
.wire { width: 16px; border-top: 3px solid var(--wire) }
.wire.taking { border-top: 3px dotted var(--off) }
.hatched { width: 18px; height: 11px; border: 1px dashed #e6ebf3; background: repeating-linear-gradient(-45deg, #55637c 0 1px, transparent 1px 4px) }

/* A link that the browser wouldn't copy is one long word. */
.toast { overflow-wrap: anywhere }

@media screen and (max-width: 1150px) {
  .top p { display: none }
}

@media screen and (max-width: 1050px) {
  .workspace { grid-template: "stage verdicts" "shelf shelf" / minmax(0, 1fr) 300px }
  .shelf { contain: none; border: 0; border-top: 1px solid var(--line) }
  .shelf ul { display: grid; grid-template-columns: repeat(auto-fill, minmax(min(100%, 18rem), 1fr)); column-gap: .55rem }
}

@media screen and (max-width: 720px) {
  .workspace { grid-template: "stage" "verdicts" "shelf" / minmax(0, 1fr) }
  .stage { padding-inline: .25rem }
  .verdicts { contain: none; border: 0; border-top: 1px solid var(--line) }
  .top { padding-inline: .6rem }
  .toolbar { flex: 1 0 100%; justify-content: space-between; gap: 0 }
  .toolbar button { padding-inline: .35rem; font-size: .8rem }
  .toolbar button:not(.icon) svg { display: none }
}
