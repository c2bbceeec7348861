.fallen-behind { display: grid; gap: 0.4rem; border-color: var(--madder); color: var(--madder); font-size: 0.84rem }
button { font-size: 0.8rem }
