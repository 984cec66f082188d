.chart { display: grid; gap: 0.25rem; margin: 0 }

figcaption {
  margin: 0 0 1rem;
  color: var(--ink);
  font-size: 0.875rem;
  font-weight: 650;
}

.bars {
  position: relative;
  display: flex;
  align-items: end;
  height: 8.5rem;
  border-bottom: 1px solid var(--soft-ink);
}

.bar {
  position: relative;
  min-height: 2px;
  background: linear-gradient(to right, var(--tone) 80%, transparent 0);
}

.bar b {
  position: absolute;
  bottom: 100%;
  left: 40%;
  translate: -50%;
  color: var(--tone);
  font-size: 0.7rem;
}

.goal {
  position: absolute;
  inset-inline: 0;
  border-bottom: 1px dashed var(--soft-ink);
}

.goal, .ends { color: var(--soft-ink); font-size: 0.75rem }
.ends { display: flex; justify-content: space-between }

/* There's room for the longest words, so that the controls below hold still during a drag. */
.hint { min-height: 4.35em }

.numbers { display: grid; grid-template-columns: minmax(0, 1fr); gap: 0.5rem; margin-top: 1rem }
.numbers > button { justify-self: start }
.numbers > .sheet { --background: var(--sheet); --row-background: var(--sheet); max-width: 50rem }
