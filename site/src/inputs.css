/* The two fields line up with the figure and the readings below them. */
.inputs {
  display: grid;
  grid-template-columns: minmax(0, 1fr) 20rem;
  gap: 0.4rem 2rem;
  align-items: start;
  margin-top: 0.9rem;
}

.entry {
  display: grid;
  grid-template-columns: minmax(0, 1fr) auto;
  gap: 0.25rem 0.4rem;
  max-width: none;
}

.input { gap: 0 }
label { margin-left: 0.4rem; font: italic 1rem var(--serif); white-space: nowrap }

/* A phone zooms in on a field whose text is any smaller. */
input { min-width: 0; padding-inline: 0.35rem; font-size: max(1rem, 16px) }

/* There's room for the longest refusal, so that a drag which clears one doesn't move the plot. */
.hint { grid-column: 1 / -1; min-height: 1lh; font-size: 0.8rem; overflow-wrap: anywhere }
.hint.refused { color: light-dark(#b3123f, #ff8fae) }

@media (width < 76rem) {
  .entry-curve .hint { min-height: 2lh }
}

@media (width < 56rem) {
  .inputs { grid-template-columns: minmax(0, 1fr) }
}

/* A curve needs the whole width of a phone, so its button goes beside the hint. */
@media (width < 30rem) {
  .entry-curve .input { grid-column: 1 / -1 }
  .entry-curve .hint { grid-area: 2 / 1; min-height: 3lh }
  .entry-curve button { align-self: start }
}
