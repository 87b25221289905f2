.rivals { display: grid; grid-template-columns: repeat(7, minmax(10rem, 1fr)); gap: 0.5rem; overflow-x: auto; padding: 2px }

.rival {
  display: flex;
  align-items: center;
  justify-content: start;
  gap: 0.5rem;
  padding: 0.5rem;
  border: 1px solid var(--line);
  border-radius: 10px;
  background: white;
  text-align: start;
}

.rival span { display: grid; line-height: 1.25 }
.rival small { color: inherit; font-size: 0.76rem; opacity: 0.8; white-space: nowrap }
.rival[aria-pressed=true] { border-color: var(--ink); background: var(--ink); color: white }

.table-top { display: grid; grid-template-columns: 2fr 1.2fr; align-items: start; gap: 1.25rem; margin-top: 0.5rem }
.sides { display: flex; flex-wrap: wrap; align-items: start; gap: 1.25rem }
.to-verdict { display: none }
.holdings { flex: 1 1 17rem; display: grid; gap: 0.4rem }
.holdings button { display: block; padding: 0; border-radius: 10px }
.holdings button:hover:enabled { box-shadow: 0 0 0 2px var(--line) }
.holdings button[aria-pressed=true]:enabled { box-shadow: 0 0 0 2px var(--ink), -7px 0 0 1px var(--ink) }
.holdings button:disabled { opacity: 0.75 }

/* On a narrow screen the verdict is below both lists, so a button stays in view that leads to it. */
@media (width < 62rem) {
  .table-top { grid-template-columns: minmax(0, 1fr) }
  .to-verdict { position: sticky; bottom: 0.75rem; display: block; width: 100%; min-height: 2.75rem }
}
