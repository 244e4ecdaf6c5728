/* The panels beside the drawing. */
.app ul { margin: 0; padding: 0; list-style: none }
.app small { color: var(--soft) }
.workspace h2 { display: flex; justify-content: space-between; margin-bottom: .6rem; font-size: 1rem }
.figure { font-variant-numeric: tabular-nums; font-weight: 400 }

.finding {
  display: grid;
  gap: .45rem;
  margin-top: .6rem;
  padding: .75rem .85rem;
  border: 1px solid color-mix(in srgb, var(--tone) 45%, transparent);
  border-radius: 10px;
  background: color-mix(in srgb, var(--tone) 8%, transparent);
}

.finding h3 { display: flex; gap: .5rem; font-size: .92rem; line-height: 1.35; color: var(--tone) }
.finding h3 svg { flex: none; margin-top: .1rem }
.finding p { margin: 0 }

.gauge { height: 8px; border-radius: 4px; background: var(--line); overflow: hidden }
.gauge div { height: 100%; background: var(--tone); transition: width .3s }
.power li { display: flex; align-items: center; gap: .7rem; min-height: 2.9rem; border-bottom: 1px solid var(--line) }
.power li div { flex: 1 }
.power small { display: block }
.power .left { min-width: 4.2rem; text-align: right; white-space: nowrap }
.plugs { display: flex; gap: 3px }
.plugs i { width: 12px; height: 16px; border: 1.5px solid var(--wire); border-radius: 3px }
.plugs .taken { background: var(--wire) }

.remark { color: var(--tone) }

.shelf [role=tablist] { display: grid; grid-template-columns: repeat(3, 1fr); gap: 4px; border: 0; box-shadow: none; overflow: visible }
.shelf [role=tab] { justify-content: start; gap: .35rem; margin: 0; padding: .45rem .5rem; border: 0; border-radius: 7px; box-shadow: none; font-size: .82rem; background: var(--raised) }
.shelf [role=tab][aria-selected=true] { color: var(--ink); background: var(--good) }
.shelf [role=tabpanel] { padding-top: .4rem }

.offer { display: grid; grid-template-columns: 1fr auto; align-items: center; gap: .1rem .5rem; margin-top: .55rem; padding: .6rem .75rem .7rem; border: 1px solid var(--line); border-radius: 10px }
.offer:hover { background: var(--raised) }
.offer.chosen { border-color: var(--good) }
.offer h3 { font-size: .95rem }
.offer .figure { margin-left: .25rem; color: var(--soft) }
.offer .specs, .offer .forecast { grid-column: 1 / -1 }
.forecast { margin: .35rem 0 0; padding-left: .6rem; border-left: 2px solid #44536d; font-size: .82rem; line-height: 1.4 }
.forecast [data-tone=plain] { color: inherit }
