ol { display: grid; grid-template-columns: repeat(7, minmax(0, 1fr)); gap: 3px; margin: 0.35rem 0; padding: 0 }
li { display: grid; justify-items: center; margin: 0; font-size: 0.84rem }
small, p { color: var(--faint-ink); font-size: 0.75rem }
small { font-size: 0.7rem; white-space: nowrap }

.sky { display: flex; padding: 2px; color: #6f7f90; font-size: 1.1rem }
.sky.clear { color: #cf8500 }
.sky.stormy { color: #34507c }

.depth { width: 100%; border-radius: 5px; background: #d9edf5; color: #17506b; font-weight: 600; text-align: center }
.depth.unsafe { background: var(--madder); color: #fff }
