.goal { display: flex; flex-wrap: wrap; align-items: center; gap: 0 0.3rem; margin-right: auto; font-size: 0.9rem }
.goal :global(svg) { color: var(--madder) }
