.offers { display: grid; grid-template-columns: repeat(3, minmax(min(19.5rem, 92%), 1fr)); gap: 0.75rem; overflow-x: auto; padding: 2px }

.offer {
  display: grid;
  grid-template-columns: auto 1fr;
  grid-template-rows: auto auto 1fr auto;
  align-items: baseline;
  gap: 0.25rem 0.75rem;
  padding: 0.6rem 0.9rem 0.75rem;
  border: 1px solid var(--line);
  border-top-width: 4px;
  border-radius: 10px;
  background: white;
  text-align: start;
}

.offer:hover { background: var(--ticket) }
.caller { display: flex; grid-column: 1 / -1; align-items: center; justify-content: space-between }
.caller strong { font: 700 1.1rem var(--font-heading) }
u { color: var(--primary-text); font-size: 0.8rem }
.lines { display: grid }
.terms { font-size: 0.76rem; font-style: italic }
.totals { grid-column: 1 / -1; padding-top: 0.4rem; border-top: 1px solid var(--line); font-size: 0.8rem }
small { color: var(--small-print); white-space: nowrap }
