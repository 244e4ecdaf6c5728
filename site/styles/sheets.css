/* The wide sections under the drawing. */
.app .sheet { max-width: 78rem; margin: 0 auto; padding: 2.8rem 1rem 1.5rem }
.sheet > header { display: flex; flex-wrap: wrap; align-items: end; justify-content: space-between; gap: 1rem; margin-bottom: 1.4rem }
.sheet h2 { font-size: 1.5rem }
.sheet hgroup p { max-width: 38rem; margin: .4rem 0 0; color: var(--soft) }

.legend { display: flex; flex-wrap: wrap; justify-content: center; gap: .2rem 1rem; font-size: .78rem; color: var(--soft) }
.legend li { display: flex; align-items: center; gap: .35rem }

.sources { display: grid; grid-template-columns: repeat(auto-fit, minmax(min(100%, 19rem), 1fr)); gap: 1rem }
.sources > div { padding: 1rem 1rem .3rem; border: 1px solid var(--line); border-radius: 12px; background: var(--panel) }
.sources h3 { margin-bottom: .7rem; font-size: 1rem }
.sources li { display: grid; grid-template-columns: 1fr auto; align-items: center; padding: .6rem 0; border-top: 1px solid var(--line) }
.holder, .small-print { grid-column: 1 / -1; margin: 0 }
.holder { color: var(--tone) }
.small-print { font-style: italic }

.lanes { display: flex; gap: 2px }
.lane { width: 7px; height: 18px; border: 1px solid #6b7a94; border-radius: 2px; transition: background .3s }
.lane.used { border-color: var(--good); background: var(--good) }
.lane.lost { border-color: var(--off); background: repeating-linear-gradient(-45deg, var(--off) 0 1px, transparent 1px 4px) }

.entry { display: grid; padding-block: .2rem; white-space: normal }
.entry:empty::before { content: "None"; color: var(--soft) }
.entry em { max-width: 26rem; font-size: .82rem; font-style: normal; color: var(--slow) }
.entry em + em { margin-top: .35rem }
.total { margin: 1rem 0 0; font-size: 1.3rem; text-align: right }
.needs { margin: 0; color: var(--soft); text-align: right }

/* A printout has just the drawing and the list. */
@media print {
  .shopping, .legend { --slow: #8a5200; --soft: #555 }
  body, .app, .stage { background: none }
  .top, .shelf, .verdicts, .news, .lane-map, .choices, .target { display: none }
  .workspace { display: block; min-height: 0; border: 0 }
  .cutaway { width: 16cm; print-color-adjust: exact }
  .entry b { white-space: nowrap }
  .shopping { break-before: page }
}
