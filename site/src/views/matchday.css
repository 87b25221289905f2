@media (width >= 62rem) {
  .screen.matchday { grid-template-columns: minmax(0, 1fr) 25.5rem }
}

.controls {
  display: flex;
  flex-wrap: wrap;
  align-items: center;
  justify-content: space-between;
  gap: 0.5rem;
  min-height: 3.6rem;
  padding: 0.5rem 1rem;
  border: 1px solid var(--line);
  border-radius: 14px;
  background: white;
}

.champions { display: flex; align-items: center; gap: 0.6rem; font: 700 1.3rem var(--font-heading) }
.champions :global(svg) { color: var(--gold) }

.results { display: grid; grid-template-columns: repeat(14, 1fr); gap: 0.25rem }
.results li { display: grid; justify-items: center; gap: 0.15rem; padding: 0.45rem 0 0.3rem; border-radius: 8px; background: white }
.results .won { background: #dcf2e2; color: var(--good) }
.results .lost { background: #fbe3df; color: var(--bad) }

@media (width < 40rem) {
  .results { grid-template-columns: repeat(7, 1fr) }
}
