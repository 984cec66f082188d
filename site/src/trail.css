.trail { pointer-events: none }

.riser { stroke: var(--tone); stroke-width: 1.25; stroke-dasharray: 2 4; opacity: 0.8 }
.tangent { stroke: var(--tone); stroke-width: var(--tangent-width, 1.75); opacity: 0.9 }
.tangent.level { stroke-width: 2.5; opacity: 1 }

/* Many stretches can lie on one another, so they're pale and not see-through. */
.stretch { stroke: color-mix(in srgb, var(--tone) 55%, var(--sheet)); stroke-width: 5; stroke-linecap: butt }
.trail .crossing { width: 2px; height: 13px; border-radius: 0 }

.refused { stroke: var(--tone); stroke-width: 1.5; stroke-dasharray: 7 6; opacity: 0.7 }
.refused.stretch { stroke-width: 4 }
.hop { stroke: light-dark(#d99a12, var(--brass)); stroke-width: 2.5 }

.orbit { stroke: var(--tone); stroke-width: 5; stroke-dasharray: 0 16 }

@media (prefers-reduced-motion: no-preference) {
  .orbit { animation: orbit 0.45s linear infinite }
}

@keyframes orbit { to { stroke-dashoffset: -16 } }

.landing { --dot-size: 6px }
.touch { --dot-size: 8px }

.step-label {
  position: absolute;
  translate: -50% 0.4rem;
  color: var(--tone);
  font: italic 1.05rem / 1.2 var(--serif);
  text-shadow: 0 0 3px var(--sheet), 0 0 3px var(--sheet), 0 0 3px var(--sheet);
}

.step-label.above { translate: -50% calc(-100% - 0.5rem) }

.off-plot {
  position: absolute;
  left: 0;
  margin-top: 1.9rem;
  padding: 0.1rem 0.5rem;
  border: 1px solid;
  border-radius: 1rem;
  background: var(--sheet);
  color: var(--tone);
}

.off-plot.right { left: auto; right: 0 }
