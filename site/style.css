@import "stet/look";

@palette { color: #1d5c8c; gray: warm }

:root {
  --ink: #14293d;
  --small-print: #5d6672;
  --gold: #f2b01e;
  --paper: #f5f0e4;
  --ticket: #fff8e1;
  --ticket-border: 1px dashed #c4a453;
  --line: #ddd4c0;
  --good: #1c7443;
  --bad: #b5312a;
  --radius: 10px;
  --font-heading: "Iowan Old Style", Georgia, "Liberation Serif", serif;
}

.page { min-height: 100dvh; background: var(--paper); color: var(--ink) }
h1, h2, h3 { font-family: var(--font-heading); font-weight: 700; letter-spacing: 0 }
h2 { font-size: 1.5rem }
h3 { font-size: 1.2rem }
[role=tabpanel] { margin: 0; padding: 0 }

/* The focus stays clear of the toolbar, and of the button at the foot of a narrow desk. */
main :is(button, input, select, [data-tip], h2[tabindex]) { scroll-margin-block: 11rem 4rem }

.page-width { width: min(100% - 2rem, 76rem); margin-inline: auto }
.screen { display: grid; grid-template-columns: minmax(0, 1fr); gap: 1.5rem; padding-block: 1.25rem 3rem }
.part { display: grid; grid-template-columns: minmax(0, 1fr); gap: 0.6rem; align-content: start }
.part > :is(h2, h3, p) { margin: 0 }
.heading { display: flex; flex-wrap: wrap; align-items: baseline; gap: 0 0.75rem }
.heading p { color: var(--muted-foreground) }
.bare { list-style: none; margin: 0; padding: 0 }
.bare > li { margin: 0 }
.panel { background: white; border: 1px solid var(--line); border-radius: 14px; padding: 1rem }
.ledger tr { --row-background: white }
.ledger thead th { background: white }
.tag { padding: 0.1rem 0.5rem; border-radius: 1rem; background: #e9eff5; color: var(--ink); font-size: 0.75rem; white-space: nowrap }
.tag.yours { background: var(--gold); font-weight: 700 }
.tag.protection { background: var(--ink); color: white }
.club-name { display: inline-flex; align-items: center; gap: 0.45rem; vertical-align: middle }
.good { color: var(--good) }
.bad { color: var(--bad) }

button.gold { background: var(--gold); border-color: var(--gold); color: var(--ink); font-weight: 700 }
button.gold:hover:enabled { background: #ffc644 }

.ledger tr:has(.ours) { --row-background: #fff3cc }
