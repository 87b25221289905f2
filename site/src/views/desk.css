.rivals { display: grid; grid-template-columns: repeat(7, minmax(10rem, 1fr)); gap: 0.5rem; overflow-x: auto; padding: 2px }

.rival {
  display: flex;
  align-items: center;
  gap: 0.5rem;
  padding: 0.5rem;
  border: 1px solid var(--line);
  border-radius: 10px;
  background: white;
  text-align: start;
}

.rival span { display: grid; line-height: 1.25 }
.rival small { color: inherit; font-size: 0.76rem; opacity: 0.8; white-space: nowrap }
.rival[aria-pressed=true] { border-color: var(--ink); background: var(--ink); color: white }

.table-top { display: grid; grid-template-columns: 1fr 1fr 1.25fr; align-items: start; gap: 1.25rem; margin-top: 0.5rem }
.holdings { display: grid; gap: 0.4rem }
.holdings button { display: block; padding: 0; border-radius: 10px }
.holdings button:hover:enabled { box-shadow: 0 0 0 2px var(--line) }
.holdings button[aria-pressed=true]:enabled { box-shadow: 0 0 0 2px var(--ink), -7px 0 0 1px var(--ink) }
.holdings button:disabled { opacity: 0.75 }

@media (width < 62rem) {
  .table-top { grid-template-columns: 1fr 1fr }
  .table-top > :global(:last-child) { grid-column: 1 / -1 }
}

@media (width < 40rem) {
  .table-top { grid-template-columns: minmax(0, 1fr) }
}
