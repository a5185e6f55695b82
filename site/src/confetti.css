@media (prefers-reduced-motion: no-preference) {
  rect { transform-box: fill-box; transform-origin: center; animation-name: fall; animation-timing-function: ease-in }
}

@keyframes fall { to { translate: 0 960px; rotate: var(--spin) } }
