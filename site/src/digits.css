.digits {
  color: var(--soft-ink);
  font-family: var(--mono);
  white-space: nowrap;
}

.digits.unsigned { padding-left: 1ch }

mark {
  padding: 0.05em 0;
  border-radius: 0.2em;
  background: light-dark(#ffe28a, #6b5410);
  color: var(--ink);
  font-weight: 700;
}

/* When there's no room for every row, the oldest slide off the top. */
.ledger {
  display: flex;
  flex-direction: column;
  justify-content: end;
  height: calc(var(--ledger-rows, 6) * 1.6em);
  margin: 0;
  padding: 0;
  overflow: hidden;
  font-size: clamp(0.8rem, 1.5vw, 1.1rem);
  line-height: 1.6;
}

.ledger::after { content: ""; flex: 1 }

li {
  display: grid;
  flex: none;
  grid-template-columns: 2em 1fr auto;
  align-items: baseline;
  height: 1.6em;
  margin: 0;
}

i { font-family: var(--serif) }
small { color: var(--soft-ink); font-size: 0.8em }
li:not(:has(+ li:not(.blank))) small { color: var(--ink); font-weight: 700 }

.blank { display: var(--blank-row, grid); opacity: 0.35 }
