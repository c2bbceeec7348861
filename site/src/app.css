/* The page's three layouts. Every rule that depends on the window's size is in this file.

   Wide       From 900 pixels wide, there's room for the cards beside the picture and the chart.
   Stacked    Under 900 wide, there isn't, so it's all one column, as on an upright phone.
   Sideways   Under 500 high and 1,000 wide, as on a phone that's held sideways, neither of those
              would show the picture and Move together. So the picture stays on the left, and all
              the rest scrolls beside it. That takes 520 pixels, and a narrower window is stacked.

   A style sheet can't name a condition, so `(height < 500px) and (width < 1000px)` is written out
   for each part that has to tighten there, beside the width where it tightens in any window.

   The stacked layout, and any touch screen, also scrolls to its top as a season begins. That's
   `scroll_to_top` in app.stet. */

/* Wide. The picture is as wide as it can be while it and the chart both fit the window's height. */
main {
  display: grid;
  grid-template-columns: minmax(0, clamp(640px, (100dvh - 326px) * 1.613, 1240px)) clamp(25rem, 31vw, 26.5rem);
  grid-template-rows: auto auto 1fr;
  justify-content: center;
  gap: 0.65rem 0.9rem;
  padding: 0.65rem 1rem;
  background: none;
  color: var(--ink);
}

header { grid-column: 1 / -1; display: flex; flex-wrap: wrap; align-items: center; gap: 0.4rem; --gap: 0.25rem }
h1 { margin-right: auto; font-size: 1.7rem }
.controls > :global(button) { padding-inline: 0.5rem }
.stage { position: relative }
.panel { grid-row: span 2; display: flex; flex-direction: column; gap: 0.5rem }

/* The cards' height varies by the day, and a scrollbar that came and went would jog the page. */
@media (width >= 900px) {
  :global(html) { scrollbar-gutter: stable }
}

/* Stacked. */
@media (width < 900px) {
  main { grid-template: none / minmax(0, 1fr); padding: 0.6rem }
  h1 { font-size: 1.5rem }
  .panel { grid-row: auto }
}

/* Sideways. */
@media (height < 500px) and (520px <= width < 1000px) {
  main { grid-template: none / minmax(0, calc((100svh - 1.2rem) * 1.613)) minmax(19rem, 1fr); gap: 0.5rem 0.6rem; padding: 0.6rem }
  header { grid-column: 2 }
  h1 { font-size: 1.25rem }
  .stage { display: contents }
  .stage > :global(.scene) { position: sticky; top: 0.6rem; grid-area: 1 / 1 / span 4; align-self: start }
  .panel { grid-row: auto }
}

/* The square picture. Under 640 pixels wide, or 800 when sideways, the whole mountain would be too
   small to read. So the picture shows a part, and slides to follow the herd. */
@media (width < 640px), (height < 500px) and (width < 800px) {
  .stage :global(.scene > svg) { width: calc(100% * 1000 / 625); translate: var(--pan); transition: translate var(--slide-time); --slide-time: 1.2s }

  /* A sign that comes into view waits until the picture has stopped sliding. */
  .stage :global(.sign) { transition: visibility 0s var(--slide-time) }
  .stage :global(.sign.cut) { visibility: hidden; transition: none }

  /* The peak slides under the corner, so the date goes above the picture. */
  .stage :global(.scene) { display: flex; flex-direction: column-reverse }
  .stage :global(.date) { grid-row: span 2; font-size: 1.4rem; text-align: left }
  .stage :global(.year) { overflow: clip; white-space: nowrap; text-overflow: ellipsis }

  .stage :global(.calendar) {
    position: static;
    display: grid;
    grid-template: 1.1rem 1.1rem / auto minmax(0, 1fr);
    align-items: center;
    padding: 0.3rem 0.6rem;
    background: var(--ink);
    font-size: 0.8rem;
    text-align: right;
    text-shadow: none;
  }
}

/* Sideways, the square picture and its date fill the window's height. */
@media (height < 500px) and (520px <= width < 800px) {
  main { grid-template-columns: minmax(0, calc(100svh - 4rem)) minmax(19rem, 1fr) }
}

/* Upright, it leaves room for the controls above it, and for Move below. */
@media (width < 640px) and (height >= 500px) {
  .stage > :global(.scene) { max-width: calc(100svh - 18rem); margin-inline: auto }
}

/* The parts that tighten as room runs out, from the widest window down. */

/* The picture is too small to have the welcome on top of it, as it is where the wide layout begins. */
@media (width < 640px), (900px <= width < 1100px), (height < 500px) and (width < 1000px) {
  .stage :global(.welcome) { position: static; width: auto; margin-top: 0.65rem; box-shadow: none }
}

/* The goal is smaller, to save a line above the picture. */
@media (width < 640px), (height < 500px) and (width < 1000px) {
  header :global(.goal) { font-size: 0.8rem }
}

/* The controls share one line, which leaves no room for their icons. */
@media (width < 520px), (height < 500px) and (width < 1000px) {
  .controls { width: 100% }
  .controls > :global(button) { flex-grow: 1; padding-inline: 0 }
  .controls > :global(button svg) { display: none }
  .controls > :global(.play) { width: 3.4em }
}

/* A card has room for only two calves in a row, and for less padding around a report's figures. */
@media (width < 440px), (height < 500px) and (width < 1000px) {
  .panel :global(.calves ul) { grid-template-columns: 1fr 1fr }
  .panel :global(.raised ul) { grid-template-columns: 1fr 1fr; row-gap: 0.3rem }

  .panel :global(.report), .panel :global(.reckoning) { padding-inline: 0.6rem }
  .panel :global(.report > button) { padding-inline: 0.25rem; font-size: 0.9rem; white-space: normal }
  .panel :global(.meadows th), .panel :global(.meadows td) { padding-inline: 0.25rem }
  .panel :global(.meadows td) { font-size: 0.9rem }
  .panel :global(.tallies th), .panel :global(.tallies td) { padding-inline: 0.2rem }
  .panel :global(.tallies td:first-child) { white-space: normal }
}

/* A calf's name has to fit its thirty days on the chart. */
@media (width < 360px), (height < 500px) and (width < 1000px) {
  main :global(.milk div) { padding: 0 1px; font-size: 0.56rem }
}
