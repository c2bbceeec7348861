/* The picture is as wide as it can be while it and the chart both fit the window's height. */
main {
  display: grid;
  grid-template-columns: minmax(0, clamp(640px, (100dvh - 326px) * 1.613, 1240px)) clamp(25rem, 31vw, 26.5rem);
  grid-template-rows: auto auto 1fr;
  justify-content: center;
  gap: 0.65rem 0.9rem;
  padding: 0.65rem 1rem;
  background: none;
  color: var(--ink);
}

header { grid-column: 1 / -1; display: flex; flex-wrap: wrap; align-items: center; gap: 0.4rem; --gap: 0.25rem }
h1 { margin-right: auto; font-size: 1.7rem }
.controls > :global(button) { padding-inline: 0.5rem }
.stage { position: relative }
.panel { grid-row: span 2; display: flex; flex-direction: column; gap: 0.5rem }

@media (width < 900px) {
  main { grid-template: none / minmax(0, 1fr); padding: 0.6rem }
  h1 { font-size: 1.5rem }
  .panel { grid-row: auto }
}

/* On a phone that's held sideways, the picture stays on the left, and all the rest is beside it. */
@media (height < 500px) and (520px <= width < 1000px) {
  main { grid-template: none / minmax(0, calc((100svh - 1.2rem) * 1.613)) minmax(19rem, 1fr); gap: 0.5rem 0.6rem; padding: 0.6rem }
  header { grid-column: 2 }
  h1 { font-size: 1.25rem }
  .stage { display: contents }
  .stage > :global(:first-child) { position: sticky; top: 0.6rem; grid-area: 1 / 1 / span 4; align-self: start }
  .panel { grid-row: auto }
}

/* There, a narrow picture is the square one of an upright phone, under its date. */
@media (height < 500px) and (520px <= width < 800px) {
  main { grid-template-columns: minmax(0, calc(100svh - 4rem)) minmax(19rem, 1fr) }
}

/* Upright, the picture leaves room for the controls above it, and for Move below. */
@media (width < 640px) and (height >= 500px) {
  .stage > :global(:first-child) { max-width: calc(100svh - 18rem); margin-inline: auto }
}

/* On a phone, the controls share one line, which leaves no room for their icons. */
@media (width < 520px), (height < 500px) and (width < 1000px) {
  .controls { width: 100% }
  .controls > :global(button) { flex-grow: 1; padding-inline: 0 }
  .controls > :global(button svg) { display: none }
}
