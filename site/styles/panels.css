/* The panels beside the drawing. */
.app ul { margin: 0; padding: 0; list-style: none }
.app small { color: var(--soft) }
.workspace h2 { display: flex; justify-content: space-between; margin-bottom: .6rem; font-size: 1rem }
.figure { font-variant-numeric: tabular-nums; font-weight: 400 }

.finding {
  display: grid;
  gap: .45rem;
  margin-top: .6rem;
  padding: .75rem .85rem;
  border: 1px solid color-mix(in srgb, var(--tone) 45%, transparent);
  border-radius: 10px;
  background: color-mix(in srgb, var(--tone) 8%, transparent);
}

.finding h3 { display: flex; gap: .5rem; font-size: .92rem; line-height: 1.35; margin: 0; text-wrap: wrap; color: var(--tone) }
.finding h3 svg { flex: none; margin-top: .1rem }
.finding p { margin: 0 }

.gauge { margin-bottom: .3rem; height: 8px; border-radius: 4px; background: var(--line); overflow: hidden }
.gauge div { height: 100%; background: var(--tone); transition: width .3s }
.power li { display: flex; align-items: center; gap: .7rem; min-height: 2.9rem; padding: .35rem 0; border-bottom: 1px solid var(--line) }
.power li div { flex: 1 }
.power small { display: block }
.power .left { min-width: 4.2rem; text-align: right; white-space: nowrap }
.plugs { display: flex; gap: 3px }
.plugs i { width: 12px; height: 16px; border: 1.5px solid var(--wire); border-radius: 3px }
.plugs .taken { background: var(--wire) }

.remark { color: var(--tone) }

.shelf [role=tablist] { display: grid; grid-template-columns: repeat(3, 1fr); gap: 4px; border: 0; box-shadow: none; overflow: visible }
.shelf [role=tab] { justify-content: start; gap: .35rem; margin: 0; padding: .45rem .5rem; border: 0; border-radius: 7px; box-shadow: none; font-size: .82rem; background: var(--raised) }
.shelf [role=tab][aria-selected=true] { color: var(--ink); background: var(--good) }
.shelf [role=tabpanel] { padding-top: .4rem }

.advice { margin: .4rem .1rem .2rem; font-size: .82rem; color: var(--soft) }
.offer { margin-top: .55rem; padding: .6rem .75rem .7rem; border: 1px solid var(--line); border-radius: 10px }
.offer:hover { background: var(--raised) }
.offer.chosen { border-color: var(--good) }
.offer h3 { display: flex; justify-content: space-between; margin: 0 0 .3rem; font-size: .95rem }
.offer .figure { margin-left: .25rem; color: var(--soft) }
.specs { display: flex; flex-wrap: wrap; gap: 3px }
.specs span { padding: 0 .35rem; border-radius: 4px; font-size: .74rem; background: var(--ink) }
.choice { display: flex; align-items: start; gap: .6rem; margin-top: .45rem }
.choice + .choice { padding-top: .45rem; border-top: 1px dashed var(--line) }
.choice button { flex: none }
.forecast { flex: 1; align-self: center; margin: 0; font-size: .82rem; line-height: 1.4 }
.forecast [data-tone=plain] { color: inherit }

.fix { justify-self: start; height: auto; white-space: normal; text-align: left }
.choices { display: flex; flex-wrap: wrap; gap: .4rem }

.inspector { padding: .7rem .75rem; border: 1px solid var(--tint); border-radius: 10px; background: var(--raised) }
.inspector header { display: flex; align-items: center; gap: .3rem }
.workspace .inspector h2 { flex: 1; margin: 0; color: var(--tint) }
.inspector > p { margin: .3rem 0 .5rem }
.place { display: grid; grid-template-columns: 4.7rem 1fr; gap: .4rem; width: 100%; margin-top: 3px; padding: .35rem .5rem; border-radius: 6px; font-size: .8rem; line-height: 1.35; text-align: left; white-space: normal; background: var(--panel) }
.place b { color: var(--tone) }
.place[aria-disabled=true] { opacity: 1; color: var(--soft); background: none; cursor: default }
.place[aria-disabled=true] b { font-weight: 400 }
.place[aria-current=true], .place[aria-current=true] b { color: #fff; font-weight: 700 }
.place[aria-disabled=false] { box-shadow: inset 0 0 0 1px color-mix(in srgb, var(--tone) 40%, transparent) }
.place[aria-disabled=false]:hover { box-shadow: inset 0 0 0 1px var(--tone) }
