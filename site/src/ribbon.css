.ribbon { height: var(--ribbon-height, 3rem) }

svg {
  display: block;
  width: 100%;
  height: 100%;
  border-radius: 4px;
  shape-rendering: crispEdges;
}

rect { fill: var(--fill) }
.veil { fill: var(--sheet); opacity: 0.38 }

.key {
  display: flex;
  flex-wrap: wrap;
  gap: 0.1rem 0.9rem;
  margin: 0;
  padding: 0;
  font-size: 0.85rem;
  font-variant-numeric: tabular-nums;
}

li { display: flex; gap: 0.4rem; align-items: center; margin: 0 }

li::before {
  content: "";
  width: 0.8rem;
  height: 0.8rem;
  border-radius: 3px;
  background: var(--fill);
}

.full { display: grid; gap: 0.25rem; font-size: 0.95rem }
.full span { flex: 1 }
.unused { color: var(--soft-ink) }
.unused b { font-weight: 400 }
