.root-list {
  display: flex;
  flex-wrap: wrap;
  gap: 0.1rem 1rem;
  margin: 0;
  padding: 0;
  font-size: 0.875rem;
  font-variant-numeric: tabular-nums;
  list-style: none;
}

.root-list li { margin: 0 }
.root-list b { color: var(--tone) }
