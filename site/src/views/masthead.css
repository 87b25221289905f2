header {
  color: white;
  background:
    repeating-linear-gradient(105deg, transparent 0 34px, #ffffff0a 34px 35px),
    linear-gradient(#0f2133, #1b3a55);
}

.top { display: flex; flex-wrap: wrap; align-items: center; gap: 0.75rem 1rem; padding-block: 1rem }
.top > :global(svg) { animation: twirl 24s linear infinite }
hgroup { flex: 1 1 14rem }
h1 { font-size: clamp(1.5rem, 4vw, 2.1rem); line-height: 1.1 }
hgroup p, dt, small { color: #b7cbdd }

dl { display: flex; flex-wrap: wrap; gap: 0.5rem clamp(1rem, 3vw, 2.25rem); margin: 0 }
dt { font-size: 0.7rem; letter-spacing: 0.08em; text-transform: uppercase }
dd { margin: 0; font-size: clamp(1rem, 3vw, 1.3rem); font-weight: 700 }
small { font-size: 0.75rem; font-weight: 400 }
.over { color: #ff9d8f }

@keyframes twirl { to { rotate: 1turn } }

@media (prefers-reduced-motion: reduce) {
  .top > :global(svg) { animation: none }
}
