@media (prefers-reduced-motion: no-preference) {
  .rain { animation: fall 0.7s linear infinite }
}

@keyframes fall { to { translate: 0 220px } }
