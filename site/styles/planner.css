/* Make it work, and its plans. */
.make-it-work { width: 100% }

/* Its top stays put as the plans come and go. */
.planner { width: min(46rem, 100vw - 1rem); max-width: none; max-height: 88dvh; margin-top: 6dvh }
.planner header { display: flex; align-items: center; justify-content: space-between; gap: 1rem }
.planner h2 { margin: 0 }
.planner .summary { margin: .8rem 0 0 }

.plans { display: grid; grid-template-columns: repeat(auto-fit, minmax(min(100%, 18rem), 1fr)); column-gap: .8rem; margin: 0 }
.plan { display: flex; flex-direction: column; gap: .6rem; margin-top: .8rem; padding: .9rem; border: 1px solid var(--line); border-radius: 10px; background: var(--panel) }
.plan h3 { margin: 0; font-size: 1rem; color: var(--good) }
.plan dl { display: grid; grid-template-columns: 1fr; gap: .2rem; margin: 0 }
.plan dl > div { display: flex; justify-content: space-between; gap: 1rem }
.plan dt { color: inherit }
.plan dd { margin: 0; white-space: nowrap; font-variant-numeric: tabular-nums }
.plan .totals { padding-block: .6rem; border-block: 1px solid var(--line) }
.plan .totals > :first-child > * { font-size: 1.1rem; font-weight: 700 }
.plan ul { flex: 1; font-size: .88rem }
.plan li + li { margin-top: .25rem }

.ticks { display: flex; flex-flow: row wrap; gap: .4rem; margin: .6rem 0 0; padding: 0; border: 0 }
.ticks legend { margin-bottom: .4rem; padding: 0; font-size: .88rem; font-weight: 400; color: var(--soft) }
.ticks label { margin: 0; padding: .45rem .6rem; border-radius: 7px; font-size: .88rem; background: var(--panel) }
