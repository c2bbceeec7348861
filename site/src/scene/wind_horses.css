rect { opacity: 0; transform-box: fill-box; transform-origin: center }

@media (prefers-reduced-motion: no-preference) {
  rect { animation: scatter 4.5s 3 ease-out }
}

@keyframes scatter {
  5%, 80% { opacity: 1 }
  to { translate: var(--to); rotate: 620deg }
}
