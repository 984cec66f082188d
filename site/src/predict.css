.story {
  --plot-height: clamp(10rem, 100svh - 22.5rem, 32rem);
  display: grid;
  grid-template-columns: minmax(18rem, 2fr) minmax(0, 4fr);
  gap: 0 2.5rem;
  align-items: start;
}

.stage {
  position: sticky;
  top: max(0.75rem, 50svh - 26rem);
  z-index: 1;
  --tangent-width: 2.5;
  grid-area: 1 / 2;
}

.stage-bar {
  display: flex;
  justify-content: space-between;
  align-items: baseline;
  height: 1.5rem;
}

.zoom {
  padding: 0.1rem 0.6rem;
  border-radius: 1rem;
  background: var(--ink);
  color: var(--sheet);
  font-size: 0.8rem;
  font-variant-numeric: tabular-nums;
  white-space: nowrap;
}

.stepper { justify-content: end; align-items: center }
.stepper .hint { flex: 1 }

.cards {
  grid-area: 1 / 1;
  margin: 0;
  padding: 0;
  list-style: none;
}

.cards > li {
  display: grid;
  align-items: center;
  min-height: min(62svh, 36rem);
  margin: 0;
  transition: opacity 0.25s;
}

/* These are as tall as the stage, so that it's all in view while they're read. */
.cards > li:first-child, .cards > li:last-child { min-height: min(100svh - 1.5rem, 52rem) }

.cards > .resting { opacity: 0.4 }

#reading-line {
  position: fixed;
  top: 50%;
}

.note { display: grid; gap: 0.75rem }
.note p { margin: 0 }
.note h3 { font-size: 1.3rem; outline: none }
.note h3:not(:first-child, .gain) { margin-top: 1rem }
.step-card > p:not([class]) { font: 1.2rem / 1.4 var(--serif) }

.note .gain { font-size: 1.6rem }
.gain span { color: var(--soft-ink) }
.gain b { font-size: 2.2em; line-height: 1 }

.note .mark { font-size: clamp(1.4rem, 3vw, 2rem) }

.bets button {
  border: 1.5px solid var(--tone);
  background: transparent;
  color: var(--tone);
  font-weight: 650;
}

.bets button:hover:enabled, .choices.bets button[aria-pressed="true"] {
  border-color: var(--tone);
  background: var(--tone);
  color: var(--sheet);
  opacity: 1;
}

/* A phone on its side keeps the two columns, with a shorter stage. */
@media (height < 36rem) {
  .story { --plot-height: calc(100svh - 13.5rem); --ledger-rows: 2; --blank-row: none }
  .stage { gap: 0.25rem }
  .stage .formula { font-size: 0.85rem }
  .stage-bar:has(.zoom) .formula { display: none }
  .stepper .hint { display: none }
  .cards > li { min-height: 85svh }
}

@media (width < 56rem) and (orientation: portrait) {
  .story {
    --plot-height: 25svh;
    --ledger-rows: 3;
    --blank-row: none;
    display: block;
  }

  .stage { top: 0.25rem; gap: 0.35rem }
  .stepper .hint { display: none }
  .stage-bar { position: relative }
  .zoom { position: absolute; right: 0 }
  .stage-bar:has(.zoom) .formula { visibility: hidden }
  .cards > li, .cards > li:first-child, .cards > li:last-child { min-height: 44svh; padding-block: 1rem }
  .note { gap: 0.5rem }
  .note h3 { font-size: 1.1rem }
  .note h3:not(:first-child, .gain) { margin-top: 0.4rem }
  .note .gain { font-size: 1.2rem }
  .step-card > p:not([class]) { font-size: 1.05rem }
  #reading-line { top: 77% }
}
