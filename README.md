# Following the Grass Uphill

A short game in HTML and SVG. Spring climbs a mountain in about three and a half minutes, and you
choose when to move a yak herd up through its seven camps. Young grass feeds best, but snowmelt
floods the fords, calves need time before a hard climb, and an overgrazed meadow grows less next
year. A chart shows how closely you followed the best grass, and how Grandmother did in your place.

Press **Move** (M) to go on to the next camp. If the herd has to wait, it leaves as soon as it can,
unless you press again to call it off. P plays or pauses, N steps one day, and F hurries.

It's written in Stet, whose pages are experimental. It has been tried only in Chromium.

    stet run --watch                 # serves the page, and needs Node 22.15 or later
    stet prove --thorough
    stet test --thorough --scripts

## The rules, and what's proved

These are proved of the code in site/src/rules, for every call that returns.

- **The herd eats only what has grown.** Grass is a whole number of mouthfuls. A meal is the herd's
  ration or all that's standing, whichever is less, and the season's meals add up to just what the
  meadows lost. Nothing grows under snow or in a frost.
- **The thaw follows height, slope and weather.** Each day, every meadow's snow changes by one
  formula of those three. A meadow that's no higher and no shadier than another starts with no more
  snow, and no day's weather puts it behind. Under the same sky, a warmer day never leaves more
  snow. How much melts, and so that the sun makes a real difference, is only tested.
- **The herd waits at an unsafe ford.** It never sets out across water that's over 60 cm deep. When
  it's told to move, it leaves at once unless the water or a calf prevents it. That snowmelt sets
  the depth, and that a waiting herd leaves by itself, are only tested.
- **No calf is left behind.** Every calf is always in the herd's camp. None is born on the trail, or
  walks one that it's too young for.
- **Overgrazing has a price.** A meadow that was grazed past two thirds of its growth loses vigor,
  down to 40%, and one that was spared regains some, up to 100%. That the next year starts with
  that vigor, and grows less grass for it, is only tested.

The score, the chart, the forecast, the cards, the controls and saving are only tested. So is that
Grandmother reaches the top in each of the first 24 years, on healthy meadows. The scenery, the
snowline and the animation were only looked at.

## Choices that the brief left open

- A season is 120 days from 1 April. Its weather and births depend only on the year's number.
- The score is the herd's nourishment, as a share of what each day's best meadow would have given
  if it were ungrazed. The herd eats nothing on the trail and half at a ford, so 90% is very good.
- A calf has to be 3 days old for an easy walk, and 10 and 30 for the two hard climbs.
- The herd never goes back down, and no animal dies.
- Finished years are saved in the browser. A reload begins the current spring again, and replaying
  the latest spring replaces its result.

## The code

In site/src, rules/ has no state or views, and game.stet has the state and the clock. scene/ draws
the mountain, panel/ the cards and the report, and chart/ the chart.

It uses Stet's look, icons, dialog, shortcuts and data_table. It leaves out toasts, which would
cover the cards while the clock runs, and tooltips, since each figure is labeled where it stands.
Stet has no part for charts here, so that's drawn by hand.
