.stopping {
  display: grid;
  grid-template-columns: 1fr 1fr;
  gap: 1rem;
}

label { gap: 0.1rem; font-weight: 400 }
input { width: 100%; accent-color: var(--ink) }
