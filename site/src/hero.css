.hero {
  --plot-height: clamp(15rem, 100svh - 26rem, 34rem);
  --caption-height: 3.25rem;
  padding-top: clamp(1.25rem, 4vh, 3rem);
}

hgroup {
  display: grid;
  gap: 0.6rem;
  margin-bottom: 1.25rem;
}

h1 {
  font-size: clamp(2.1rem, 5.4vw, 4.1rem);
  font-weight: 700;
  letter-spacing: -0.025em;
  line-height: 1.05;
}

hgroup p {
  max-width: 46rem;
  color: var(--soft-ink);
  font: 1.2rem / 1.4 var(--serif);
}

hgroup strong { color: var(--ink) }

figcaption {
  display: grid;
  grid-template-columns: 1fr auto;
  gap: 0.5rem 2rem;
  align-items: center;
  color: inherit;
}

nav {
  display: flex;
  flex-wrap: wrap;
  justify-content: center;
  gap: 0.5rem 2.5rem;
  margin-top: 0.9rem;
}

nav a { color: var(--soft-ink); font: 1.05rem var(--serif); text-decoration: none }
nav a:hover { color: var(--ink); text-decoration: underline }

@media (width < 56rem) {
  .hero { --plot-height: clamp(14rem, 38svh, 26rem) }
  hgroup p { font-size: 1.05rem }
  figcaption { grid-template-columns: 1fr }
}
