.slider {
  position: absolute;
  inset: 0;
  outline: none;
  pointer-events: none;
  user-select: none;
}

.slider.surface {
  cursor: ew-resize;
  pointer-events: auto;
  touch-action: pan-y pinch-zoom;
}

.slider :global(.knob) {
  position: absolute;
  cursor: grab;
  pointer-events: auto;
  touch-action: none;
}

/* A knob is easier to catch than it looks. */
.slider :global(.knob::before) {
  content: "";
  position: absolute;
  inset: -10px;
}

.slider.held, .slider.held :global(.knob) { cursor: grabbing }

.slider:focus-visible :global(.knob) {
  outline: 2px solid var(--ring);
  outline-offset: 2px;
}
