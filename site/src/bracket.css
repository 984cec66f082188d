.fenced { --plot-height: clamp(13rem, 36svh, 22rem); --ribbon-height: 1.9rem }

.below { display: grid; gap: 0.5rem; min-height: 15rem }
.waiting { place-self: center }

.heading {
  display: flex;
  flex-wrap: wrap;
  justify-content: space-between;
  gap: 0 1rem;
  margin-bottom: 0.25rem;
  font-size: 0.85rem;
}

.kicker { margin: 0 }
.side { --caption-height: 4.75rem }

.unguarded {
  margin: 0 0 1rem;
  color: var(--tone);
  font: 700 1.35rem / 1.25 var(--serif);
}

.walk label { gap: 0.1rem; font-weight: 400 }
.walk .hint { min-height: 7.25em; margin-top: 0.4rem }

.refusal { display: grid; gap: 0.75rem }
.refusal h3 { font-size: 1.35rem }
