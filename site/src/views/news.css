.news { display: flex; flex-wrap: wrap; align-items: center; gap: 0.25rem 1.5rem; padding-block: 0.6rem }
h2 { border-block: 3px double var(--ink); font-size: 1.2rem; font-style: italic }
ul { flex: 1 1 20rem; margin: 0 }
li { margin: 0 }
