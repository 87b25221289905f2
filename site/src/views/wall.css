.wall {
  padding: clamp(0.75rem, 2vw, 1.5rem);
  border-radius: 14px;
  color: white;
  background: radial-gradient(#ffffff12 1px, transparent 1.5px) 0 0 / 14px 14px, #244552;
}

.wall p, .wall label { color: #d3e2e8 }
.wall label { margin-left: auto }
.nothing { padding-block: 3rem; font: italic 1.2rem var(--font-heading); text-align: center }
.pinned { display: grid; grid-template-columns: repeat(auto-fill, minmax(min(100%, 31rem), 1fr)); align-items: start; gap: 1.75rem 1.5rem; margin-top: 0.75rem }

article {
  position: relative;
  display: grid;
  grid-template-columns: repeat(auto-fit, minmax(13.5rem, 1fr));
  gap: 0.6rem 1rem;
  padding: 1rem;
  border-radius: 3px;
  background: #fbf7ec;
  color: var(--ink);
  box-shadow: 0 6px 14px #0006;
}

/* This is the pin. */
article::before {
  content: "";
  position: absolute;
  top: -0.4rem;
  left: calc(50% - 0.5rem);
  width: 1rem;
  height: 1rem;
  border-radius: 50%;
  background: radial-gradient(circle at 35% 30%, #ff9b8f, #c8473d 55%);
  box-shadow: 1px 3px 3px #0007;
}

h3 { grid-column: 1 / -1 }
h3 small { color: var(--small-print); font: 0.85rem var(--font-sans) }
h4 { display: flex; justify-content: space-between; margin: 0; padding-bottom: 0.2rem; border-bottom: 3px solid }
