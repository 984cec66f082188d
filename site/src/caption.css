/* There's room for the longest verdict, so that nothing moves during a drag. */
.caption { min-height: var(--caption-height, 4.75rem) }

strong {
  color: var(--tone);
  font: 700 1.35rem / 1.25 var(--serif);
}

p {
  margin: 0.15rem 0 0;
  color: var(--soft-ink);
  font-size: 0.9rem;
  line-height: 1.45;
}

@media (width < 40rem) {
  .caption { min-height: 6.6rem }
  strong { font-size: 1.15rem }
  p { font-size: 0.85rem }
}
