.timeline {
  display: grid;
  width: min(100%, 38rem);
  padding: 10px 14px 8px;
  border-radius: 14px;
  background: #072c33;
}

.readout { display: flex; align-items: center; justify-content: space-between; gap: 12px }
h2 { color: var(--brass); font-family: var(--font-heading); font-size: 1.25rem }
dl { display: flex; gap: 18px; margin: 0 }
dl div { display: grid; gap: 0; min-width: 3.2rem; line-height: 1.2; text-align: end }
dt { color: #a9c9c9; font-size: 0.78rem }
dd { margin: 0; font-weight: 600; white-space: nowrap }

/* Each tick has a tenth of the width, and the thumb stops over the middle of one. */
.weeks {
  justify-self: center;
  width: calc(90% + 18px);
  height: 28px;
  margin: 0;
  color-scheme: dark;
}

.ticks { display: flex; color: #a9c9c9; font-size: 0.78rem; text-align: center }
.ticks span { flex: 1 1 0; min-width: 0; white-space: nowrap; cursor: pointer }
.ticks.closed span { cursor: default }
.ticks.closed span:not(.current) { opacity: 0.5 }
.ticks .current { color: var(--brass); font-weight: 600 }

/* On a small screen, the lengths move up beside the mirror. */
@media (max-width: 56rem), (max-height: 32rem) {
  .timeline { display: contents }
  .readout { flex-direction: column; align-items: stretch; justify-content: center; gap: 8px; width: 100% }
  h2 { min-height: 2.3em; font-size: 1.05rem; line-height: 1.15 }
  dl { flex-direction: column; gap: 6px }
  dl div { text-align: start }
  .weeks, .ticks { grid-column: 1 / -1 }
  .ticks { width: 100%; font-size: 0.7rem }
}
