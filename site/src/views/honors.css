.honors { display: grid; grid-template-columns: minmax(0, 1fr); gap: 1.5rem }

@media (width >= 62rem) {
  .honors { grid-template-columns: minmax(0, 1fr) 24rem }
}

.pennants { display: flex; flex-wrap: wrap; gap: 0.35rem }

.pennants li {
  display: grid;
  justify-items: center;
  width: 4.05rem;
  padding: 0.4rem 0 1rem;
  background: color-mix(in srgb, var(--club) 65%, black);
  color: white;
  font-size: 0.72rem;
  line-height: 1.3;
  clip-path: polygon(0 0, 100% 0, 100% 82%, 50% 100%, 0 82%);
}

.pennants .home { background: var(--gold); color: var(--ink) }

.dynasty { display: grid; justify-items: center; gap: 1rem; padding-top: 0.5rem; text-align: center }
.dynasty > * { margin: 0 }
.dynasty h2 { color: var(--ink); font-size: 2.75rem }
.parade { display: flex; flex-wrap: wrap; justify-content: center }

@media (prefers-reduced-motion: no-preference) {
  .parade > :global(svg) { animation: cheer 0.4s ease-out infinite alternate }
  .parade > :global(svg:nth-child(even)) { animation-delay: -0.4s }
}

@keyframes cheer { to { translate: 0 -12px } }
