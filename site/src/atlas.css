.ladder { --plot-height: clamp(10rem, 28svh, 18rem); --ribbon-height: clamp(2.25rem, 6.5svh, 3.5rem) }

.rung { position: relative }

.lens {
  position: absolute;
  inset-block: -2px;
  width: 10%;
  border: 2px solid var(--ink);
  border-radius: 3px;
  pointer-events: none;
}

.needle {
  inset-block: -5px;
  width: 5px;
  translate: -50%;
  border: 1px solid var(--sheet);
  border-radius: 3px;
  background: var(--ink);
}

.beam {
  position: relative;
  display: flex;
  justify-content: space-between;
  align-items: end;
  height: 2rem;
  color: var(--soft-ink);
  font-size: 0.75rem;
  font-variant-numeric: tabular-nums;
}

.beam svg {
  position: absolute;
  width: 100%;
  height: 100%;
  fill: color-mix(in srgb, var(--ink) 9%, transparent);
}

.census { display: grid; gap: 0.5rem }
.census h3 { font-size: 1.05rem }
