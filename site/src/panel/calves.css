ul { display: grid; grid-template-columns: repeat(4, minmax(0, 1fr)); gap: 4px; margin: 0.35rem 0 0; padding: 0 }

li {
  display: grid;
  align-content: start;
  min-height: 4.9rem;
  margin: 0;
  padding-block: 0.15rem;
  border: 1px solid transparent;
  border-radius: 8px;
  background: #e6f0d8;
  font-size: 0.75rem;
  line-height: 1.3;
  text-align: center;
}

footer { display: flex; flex-wrap: wrap; justify-content: space-between; gap: 0 0.5rem; margin-top: 0.4rem; font-size: 0.75rem }
p { color: var(--faint-ink) }
.meal { font-weight: 600 }
b { font-size: 0.84rem }
.unborn { align-content: center; border: 1px dashed #c9bb9f; background: none; color: var(--faint-ink) }
.holding { background: #fae1d6 }
.ready { color: var(--madder); font-weight: 600 }
