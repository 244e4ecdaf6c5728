/* The header, and where each panel goes. */
body, .app { background: var(--ink) }
main { padding: 0; max-width: none }

.top {
  display: flex;
  flex-wrap: wrap;
  align-items: center;
  gap: .5rem 1rem;
  min-height: 60px;
  padding: .5rem 1rem;
  border-bottom: 1px solid var(--line);
}

.top hgroup { display: flex; flex: 1; align-items: baseline; gap: .9rem }
.top h1 { font-size: 1.45rem; letter-spacing: -.03em; color: var(--good); white-space: nowrap }
.top p { margin: 0; color: var(--soft) }

.stage {
  display: flex;
  flex-direction: column;
  align-items: center;
  justify-content: space-between;
  gap: .4rem;
  min-width: 0;
  padding: .7rem 1rem;
  background:
    radial-gradient(closest-side, #1b2c4066, transparent),
    radial-gradient(#ffffff12 1px, transparent 1px) 0 0 / 20px 20px;
}
