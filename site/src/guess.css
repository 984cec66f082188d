.thread {
  position: absolute;
  bottom: -0.3rem;
  border-left: 1px solid color-mix(in srgb, var(--ink) 25%, transparent);
  pointer-events: none;
}

.bead {
  width: 20px;
  height: 20px;
  margin: -10px;
  border: 3px solid var(--sheet);
  border-radius: 50%;
  background: var(--ink);
  box-shadow: 0 0 0 1.5px var(--ink), 0 0 0 8px color-mix(in srgb, var(--ink) 12%, transparent);
}

.tag {
  top: calc(100% + 0.25rem);
  left: clamp(2.4rem, var(--across), 100% - 2.4rem);
  padding: 0.2rem 0.65rem;
  translate: -50%;
  border-radius: 1rem;
  background: var(--ink);
  color: var(--sheet);
  font-weight: 600;
  font-variant-numeric: tabular-nums;
  white-space: nowrap;
}
