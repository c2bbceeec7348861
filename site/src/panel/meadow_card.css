h2 { font-size: 1.2rem; line-height: 1.2 }
.site { color: var(--faint-ink); font-size: 0.78rem }
.growth { margin: 0.4rem 0; padding: 0.2rem; border-radius: 6px; font-weight: 600; text-align: center }

dl { display: block; margin: 0; font-size: 0.84rem }
dl > div { display: flex; justify-content: space-between }
dt { color: var(--faint-ink); font: inherit }
dd { margin: 0; font-weight: 600; font-variant-numeric: tabular-nums }
.bad dt, .bad dd { color: var(--madder); font-weight: 600 }

/* The last third of the gauge is the share that the meadow needs for itself. */
.gauge {
  overflow: clip;
  height: 7px;
  margin-top: 0.25rem;
  border-radius: 4px;
  background: linear-gradient(to right, var(--rule) 66.7%, #efbfb2 0);
}

.gauge div { height: 100%; background: var(--leaf); transition: width 0.4s }
.gauge.bad div { background: var(--madder) }
