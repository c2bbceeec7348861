.meadows { display: flex; flex-wrap: wrap; gap: 0.45rem 1.2rem }
.here, .next { flex: 1 }
.appetite { width: 100%; color: var(--faint-ink); font-size: 0.75rem }
.warning { width: 100%; color: var(--madder); font-size: 0.84rem; font-weight: 600 }
