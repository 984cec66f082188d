@import "stet/look";

/* What every chapter shares. A view's own styles are beside it, in src/. */
@palette { color: #1f66b8; gray: warm; buttons: ink }

:root {
  --serif: "Iowan Old Style", "Palatino Linotype", Palatino, Charter, Georgia, "Liberation Serif", serif;
  --mono: ui-monospace, "SF Mono", Menlo, Consolas, "DejaVu Sans Mono", monospace;
  --font-heading: var(--serif);

  --paper: light-dark(#faf6ee, #16151a);
  --sheet: light-dark(#fffefb, #1f1e25);
  --ink: light-dark(#26221d, #eee9df);
  --soft-ink: light-dark(#6a6257, #aaa49a);
  --rule: light-dark(#e6dfd1, #35333d);
  --brass: #f0bf4c;
  --tone: var(--ink);
}

/* A tone colors lines and text. Large areas use its fill, which mustn't be inherited from another. */
[class*="tone-"] { --fill: var(--tone) }
.tone-a { --tone: light-dark(#1f66b8, #6eb0f7) }
.tone-b { --tone: light-dark(#c84d15, #ff955c) }
.tone-c { --tone: light-dark(#0a7f68, #4fd0b0) }
.tone-d { --tone: light-dark(#946c00, #e9c54f); --fill: #e0a81e }
.tone-e { --tone: light-dark(#5b7a12, #b0d65c); --fill: #9cc23c }
.tone-pending { --tone: light-dark(#d97e00, #ffc53d) }
.tone-cycle { --tone: light-dark(#7d3cb8, #c79bf5) }
.tone-flat { --tone: light-dark(#c81a5b, #ff7aa8) }
.tone-runaway { --tone: light-dark(#7d4630, #cfa48c); --fill: #8f5b43 }
.tone-undecided { --tone: light-dark(#767069, #96928d) }

html, body {
  background: var(--paper);
  color: var(--ink);
}

main {
  max-width: 78rem;
  margin-inline: auto;
  padding: 0 clamp(0.9rem, 3.5vw, 2.5rem);
}

main.spare-room { padding-bottom: 2000vh }

.sheet {
  display: grid;
  grid-template-columns: minmax(0, 1fr);
  gap: 0.6rem;
  margin: 0;
  padding: clamp(0.8rem, 2vw, 1.25rem) clamp(0.9rem, 2vw, 1.5rem);
  border: 1px solid var(--rule);
  border-radius: 1rem;
  background: var(--sheet);
  box-shadow: 0 10px 30px -18px rgb(60 40 10 / 0.3);
}

/* The vertical scale stands in a margin that a plot shares with its strips, so they still line up.
   Only a typed curve has long labels, so the margin holds still while a peg is dragged. */
.labeled, .labeled ~ div:not(.choices) { margin-left: 1.2rem }
.long-labels, .long-labels ~ div:not(.choices) { margin-left: 3rem }

.formula {
  margin: 0;
  font: italic clamp(0.9rem, 3.4vw, 1.1rem) / 1.3 var(--serif);
}

.choices {
  display: flex;
  flex-wrap: wrap;
  gap: 0.4rem;
}

.choices button { border-radius: 2rem }

.choices button[aria-pressed="true"] {
  border-color: var(--ink);
  background: var(--ink);
  color: var(--sheet);
}

@media (prefers-reduced-motion: no-preference) {
  html { scroll-behavior: smooth }
}

.chapter { padding-top: clamp(3.5rem, 9vw, 7rem) }

.chapter > hgroup {
  display: grid;
  gap: 0.6rem;
  max-width: 44rem;
  margin-bottom: 1.75rem;
}

h2, h3 { margin: 0; font-family: var(--serif); font-weight: 700 }

.chapter h2 {
  font-size: clamp(1.8rem, 4vw, 2.75rem);
  font-weight: 700;
  letter-spacing: -0.02em;
  line-height: 1.1;
}

.chapter > hgroup > p:not(.kicker) {
  color: var(--ink);
  font: clamp(1.05rem, 2vw, 1.2rem) / 1.5 var(--serif);
}

.kicker {
  color: var(--soft-ink);
  font-size: 0.8rem;
  font-weight: 700;
  letter-spacing: 0.1em;
  text-transform: uppercase;
}

.hint {
  margin: 0;
  color: var(--soft-ink);
  font-size: 0.875rem;
  line-height: 1.45;
}

.hint strong { color: var(--ink) }

.math { font-style: italic; white-space: nowrap }

/* A figure, with its readings and controls beside it. */
.bench {
  --plot-height: clamp(16rem, 54svh, 30rem);
  --caption-height: 7rem;
  display: grid;
  grid-template-columns: minmax(0, 1fr) 20rem;
  gap: 1.25rem 2rem;
  align-items: start;
  margin-top: 0.9rem;
}

.side {
  display: grid;
  grid-template-columns: minmax(0, 1fr);
  gap: 1.1rem;
}

@media (width < 56rem) {
  .bench { --plot-height: clamp(14rem, 36svh, 24rem); grid-template-columns: minmax(0, 1fr) }
}
