/* A red string runs down the side, and branches to each note. */
.haul { --string: 2px solid #c8473d }
.haul > li { position: relative; padding: 0.5rem 0 0 0.9rem }
.haul > li::before, .haul > li:not(:last-child)::after { content: ""; position: absolute; top: 0; left: 0.2rem; border-left: var(--string) }
.haul > li::before { width: 0.7rem; height: 1.8rem; border-bottom: var(--string); border-bottom-left-radius: 8px }
.haul > li::after { height: 100% }
.haul > .onward::before { height: 1.3rem }

/* Past the first link, a chain stays on one string, so that its notes get no narrower. */
.onward .onward > .haul { margin-left: -0.9rem }
.source { display: block; padding: 0.2rem 0.3rem 0; line-height: 1.2rem }

.onward > button { min-height: 1.5rem; padding: 0 0.3rem; color: var(--bad); font-size: 0.8rem; font-weight: 700 }
.onward > button::after { content: " ▸" / "" }
.onward > button[aria-expanded=true]::after { content: " ▾" / "" }

.note {
  position: relative;
  display: flex;
  align-items: center;
  gap: 0.5rem;
  padding: 0.4rem 0.5rem;
  border: 1px solid var(--line);
  border-radius: 6px;
  background: white;
  line-height: 1.25;
}

.note > div { display: grid }
.pick { border: var(--ticket-border); background: var(--ticket) }
.note + .note { margin-top: 0.7rem }
.note + .note::before { content: ""; position: absolute; bottom: 100%; left: 1.25rem; height: 0.8rem; border-left: var(--string) }
small { color: var(--small-print); font-size: 0.78rem }
.titles { display: flex; gap: 0.2rem; color: #8a6200; font-weight: 700 }
