.buttons { display: flex; gap: 0.3rem }
.buttons button { background: #ffffff1f; color: white }
.buttons button:hover { background: #ffffff38 }
.rules { color: var(--ink) }
h2 { outline: none }

@media (width >= 62rem) {
  .buttons { flex-direction: column; margin-left: 1rem }
}
