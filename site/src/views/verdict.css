section { position: sticky; top: 6rem; scroll-margin-top: 8rem; outline: none }
h4 { color: var(--muted-foreground); font-size: 0.72rem; letter-spacing: 0.08em; text-transform: uppercase }

.speech {
  padding: 0.7rem 0.9rem;
  border-radius: 2px 14px 14px;
  background: #e9eff5;
  font: italic 1.1rem/1.3 var(--font-heading);
}

.agreed { background: #dcf2e2; color: #12522e }

.conditions { display: grid; gap: 0.35rem }
.conditions li { display: grid; grid-template-columns: auto 1fr auto; align-items: center; gap: 0.5rem }
.mark { width: 1.15rem; border-radius: 50%; background: var(--good); color: white; font-size: 0.7rem; line-height: 1.15rem; text-align: center }
.unmet .mark { background: var(--bad) }
.unmet b { color: var(--bad) }

.strengths { display: flex; justify-content: space-between; margin: -0.4rem 0 0 }
.strengths dt { font-size: 0.76rem }
.strengths dd { margin: 0; font-weight: 700 }

.shift { display: flex; align-items: center; gap: 0.4rem; padding: 0.3rem 0.7rem; border-radius: 10px; background: var(--ticket) }
.shift span { display: grid; flex: 1; line-height: 1.25 }

/* The terms of several picks can make it taller than the window, which it sticks to. */
@media (width >= 62rem) {
  section { max-height: calc(100dvh - 7rem); overflow-y: auto }
}
