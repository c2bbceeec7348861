ol { display: flex; flex-wrap: wrap; gap: 0.3rem; margin: 0.35rem 0 0; padding: 0 }
li { margin: 0 }
button { font-size: 0.8rem }
.fallen-behind { display: grid; gap: 0.4rem; border-color: var(--madder); color: var(--madder) }
