.plot {
  position: relative;
  height: var(--plot-height, 24rem);
  margin-bottom: 2.25rem;
  font-size: 0.8rem;
  user-select: none;
}

.layer {
  position: absolute;
  inset: 0;
  width: 100%;
  height: 100%;
  fill: none;
  stroke-linecap: round;
  stroke-linejoin: round;
  pointer-events: none;
}

.layer :global(*) { vector-effect: non-scaling-stroke }

.axis { stroke: var(--soft-ink); stroke-width: 1.25 }
.curve { stroke: var(--ink); stroke-width: 2.75 }

.tick {
  position: absolute;
  inset-block: 0;
  border-left: 1px solid color-mix(in srgb, var(--rule) 70%, transparent);
}

.tick span {
  position: absolute;
  top: calc(100% + 0.5rem);
  translate: -50%;
  color: var(--soft-ink);
  font-variant-numeric: tabular-nums;
}

.dot {
  position: absolute;
  width: var(--dot-size, 7px);
  height: var(--dot-size, 7px);
  translate: -50% -50%;
  border-radius: 50%;
  background: var(--tone);
  pointer-events: none;
}

.root-pin {
  position: absolute;
  top: 0;
  width: 1.4rem;
  translate: -50%;
  background: linear-gradient(var(--tone), var(--tone)) center / 1px 100% no-repeat;
  background-image: linear-gradient(transparent, color-mix(in srgb, var(--tone) 45%, transparent) 1.4rem);
  pointer-events: none;
}

.root-pin::after {
  content: "";
  position: absolute;
  top: 100%;
  left: 50%;
  width: 14px;
  height: 14px;
  translate: -50% -50%;
  border: 2.5px solid var(--tone);
  border-radius: 50%;
  background: var(--sheet);
}

.letter {
  display: grid;
  place-items: center;
  height: 1.4rem;
  border-radius: 50%;
  background: var(--tone);
  color: var(--sheet);
  font-weight: 700;
  line-height: 1;
}
