.slider {
  position: absolute;
  inset: 0;
  outline: none;
  pointer-events: none;
  user-select: none;
}

.slider.surface {
  cursor: ew-resize;
  pointer-events: auto;
  touch-action: pan-y pinch-zoom;
}

.slider :global(.knob) {
  position: absolute;
  cursor: grab;
  pointer-events: auto;
  touch-action: none;
}

/* A knob is easier to catch than it looks. */
.slider :global(.knob::before) {
  content: "";
  position: absolute;
  inset: -10px;
}

/* Its face lies above its neighbors' margins. So center a knob that has neighbors with `margin`:
   `translate` would keep this layer inside it. */
.slider :global(.knob::after) {
  content: "";
  position: absolute;
  inset: -1px;
  z-index: 1;
}

.slider.held, .slider.held :global(.knob) { cursor: grabbing }

.slider:focus-visible :global(.knob) {
  outline: 2px solid var(--ring);
  outline-offset: 2px;
}
