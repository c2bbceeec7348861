ol { display: grid; grid-template-columns: repeat(auto-fill, minmax(10.5rem, 1fr)); gap: 0.3rem; margin: 0.35rem 0 0; padding: 0 }
li { display: flex; align-items: baseline; gap: 0.35rem; margin: 0; font-size: 0.8rem }
.total { margin-top: 0.4rem; font-size: 0.84rem; font-weight: 600 }
.past-reckoning { margin-top: 0.3rem; padding: 0.2rem 0.5rem; border-radius: 6px; background: var(--paper); font-size: 0.84rem }
.beaten { background: #ffe7a3; font-weight: 600 }
button { font-size: 0.8rem }
