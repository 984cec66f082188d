footer { padding-bottom: 4rem }

dl {
  display: grid;
  grid-template-columns: repeat(auto-fit, minmax(12.5rem, 1fr));
  gap: 1.5rem 2rem;
  margin: 3.5rem 0 0;
}

dl > div { padding-top: 0.6rem; border-top: 3px solid var(--tone) }
dt { color: var(--tone); font: 700 1.15rem / 1.3 var(--serif) }
dd { margin: 0.3rem 0 0; color: var(--soft-ink); font-size: 0.875rem; line-height: 1.5 }
