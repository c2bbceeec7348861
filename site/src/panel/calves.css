ul { display: grid; grid-template-columns: repeat(4, minmax(0, 1fr)); gap: 4px; margin: 0.35rem 0 0; padding: 0 }

li {
  display: grid;
  align-content: center;
  min-height: 3.4rem;
  margin: 0;
  border: 1px solid transparent;
  border-radius: 8px;
  background: #e6f0d8;
  font-size: 0.75rem;
  line-height: 1.3;
  text-align: center;
}

p { margin-top: 0.4rem; color: var(--faint-ink); font-size: 0.75rem }
b { font-size: 0.84rem }
.unborn { border: 1px dashed #c9bb9f; background: none; color: var(--faint-ink) }
.holding { background: #fae1d6 }
.ready { color: var(--madder); font-weight: 600 }
