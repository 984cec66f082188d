.method-controls {
  display: grid;
  grid-template-columns: 1fr 1fr;
  gap: 0.4rem 1rem;
}

.tolerance { grid-column: 1 / -1 }
.method-controls .hint { grid-column: 1 / -1; font-size: 0.8rem }

label { gap: 0.1rem; font-weight: 400 }
.method-controls :global(input) { accent-color: var(--ink) }
