.plot {
  position: relative;
  height: var(--plot-height, 24rem);
  margin-bottom: 2.25rem;
  font-size: 0.8rem;
  user-select: none;
}

.layer {
  position: absolute;
  inset: 0;
  width: 100%;
  height: 100%;
  fill: none;
  stroke-linecap: round;
  stroke-linejoin: round;
  pointer-events: none;
}

.layer :global(*) { vector-effect: non-scaling-stroke }

.axis { stroke: var(--soft-ink); stroke-width: 1.25 }
.curve { stroke: var(--ink); stroke-width: 2.75 }

.tick {
  position: absolute;
  inset-block: 0;
  border-left: 1px solid color-mix(in srgb, var(--rule) 70%, transparent);
}

.tick span {
  position: absolute;
  top: calc(100% + 0.5rem);
  translate: -50%;
  color: var(--soft-ink);
  font-variant-numeric: tabular-nums;
}

.gridline {
  position: absolute;
  inset-inline: 0;
  border-top: 1px solid color-mix(in srgb, var(--rule) 70%, transparent);
}

.gridline span {
  position: absolute;
  right: calc(100% + 0.5rem);
  translate: 0 -50%;
  color: var(--soft-ink);
  font-size: 0.7rem;
  font-variant-numeric: tabular-nums;
  white-space: nowrap;
}

.dot {
  position: absolute;
  width: var(--dot-size, 7px);
  height: var(--dot-size, 7px);
  translate: -50% -50%;
  border-radius: 50%;
  background: var(--tone);
  pointer-events: none;
}

.root-pin {
  position: absolute;
  top: 0;
  width: 1.4rem;
  translate: -50%;
  background: linear-gradient(var(--tone), var(--tone)) center / 1px 100% no-repeat;
  background-image: linear-gradient(transparent, color-mix(in srgb, var(--tone) 45%, transparent) 1.4rem);
  pointer-events: none;
}

.root-pin::after {
  content: "";
  position: absolute;
  top: 100%;
  left: 50%;
  width: 14px;
  height: 14px;
  translate: -50% -50%;
  border: 2.5px solid var(--tone);
  border-radius: 50%;
  background: var(--sheet);
}

.letter {
  display: grid;
  place-items: center;
  height: 1.4rem;
  border-radius: 50%;
  background: var(--tone);
  color: var(--sheet);
  font-weight: 700;
  line-height: 1;
}

/* A root that's out of view has a signpost, which points the way to it. */
.beyond {
  position: absolute;
  top: 0;
  left: -0.3rem;
  z-index: 1;
  width: 1.9rem;
  padding-left: 0.5rem;
  border-radius: 0 0.7rem 0.7rem 0;
  clip-path: polygon(0 50%, 0.7rem 0, 100% 0, 100% 100%, 0.7rem 100%);
  pointer-events: none;
}

.beyond.right {
  inset-inline: auto -0.3rem;
  padding-inline: 0 0.5rem;
  border-radius: 0.7rem 0 0 0.7rem;
  clip-path: polygon(100% 50%, 1.2rem 0, 0 0, 0 100%, 1.2rem 100%);
}
