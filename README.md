# Following the Grass Uphill

A short game in HTML and SVG. Spring climbs a mountain in about three and a half minutes, and you
choose when to move a yak herd up through its seven camps. Young grass feeds best, but snowmelt
floods the fords, calves need time before a hard climb, and an overgrazed meadow grows less next
year. A chart shows how closely you followed the best grass, and how Grandmother did in your place.

Press **Move** (M) to go on to the next camp. If the herd has to wait, it leaves as soon as it can,
unless you press again to call it off. P plays or pauses, N steps one day, B steps back, and F hurries.

It's written in Stet, whose pages are experimental. It has been tried only in Chromium.

    stet run --watch                 # serves the page, and needs Node 22.15 or later
    stet prove --thorough
    stet test --thorough --scripts

## The goal

Win more prayer flags in six springs than Grandmother did when she was young.

- **Strength.** A calf gathers the herd's nourishment on each of thirty days, beginning with its
  birthday. Its strength is the total divided by 30, rounded down. It's *strong* as soon as that
  reaches 75, *small* as soon as 100 on every remaining day wouldn't get it there, and *growing*
  until then. Strength changes no ration, walk, date or score.
- **Flags.** Springs come in sixes: years 1 to 6, 7 to 12, and so on. A finished spring wins a flag
  for each strong calf, and the sixth also wins one for each meadow that it leaves at 100% vigor.
  Only the result that stands counts.
- **Grandmother's record** is the flags that she won in the same six springs, starting each six with
  every meadow whole and living with her own wear. It has nothing to do with her score on each
  report, which is for that one spring on your meadows.
- **The reckoning** leads the sixth spring's report, and stays listed. Play goes on with the meadows
  as they were left, and the flags start from none.

## Stepping back

**Step back** (B) takes back all of this morning's orders. If there are none, it goes to the morning
before, as that was before any order given on it, and from the report that's 29 July. It pauses the
clock, costs nothing and never brings the welcome back. On 1 April with no order, it's unavailable.

- From there the herd and the mountain go on as if you had only ever given the orders that remain.
  A reload brings back that morning, and you can step further back.
- An order that was called off still counts as given. M at the highest camp isn't an order.
- Stepping back from a report that was kept makes the spring a replay of that result. So its score,
  flags and meadows stand until you finish again, and then the rule for replays decides.
- That goes for a year that's "not counted" too, which counts once the new ending is kept.

## Several tabs

No tab replaces play that it hasn't seen, unless you say yes to Start over.

- **A tab falls behind** as soon as another has played, stepped back, kept a result or started over
  since this one last opened, took up or saved its spring. Starting the clock is play, and so is a
  day that's then stepped back. Only opening the page or a spring puts nobody behind. A page that
  the browser's Back button brings back counts as a tab.
- It pauses, says so, and offers **Take up the saved spring**, which brings what a reload would.
  "On to next spring" takes that up too, if it's the next year.
- Until then, you can still play, step back or replay there, but it stays behind and changes nothing
  that's saved. It doesn't offer "Keep this one instead". Start over still works, after asking.
- A tab whose save found no room falls behind like any other, and loses what it hadn't saved. If no
  other tab has played, it saves with its next step once there's room.

## Limits

- A replay that's no lower in score or flags is kept, even if it leaves the meadows worse.
- A result that you stepped back from stands, with its wear, until another replaces it.
- The way on from a replay is to finish it.
- In a rare six, such as years 79 to 84, Grandmother's record can only be matched.

## The rules, and what's proved

These are proved of the rules' code, in site/src/rules. The proofs leave out a number too large for
64 bits, which would panic.

**The page's use of these rules is only tested.** That means that it shows the right figures and
dates, passes on your presses and choices, and saves and reads back the right spring. Each rule
below names anything else that's only tested.

- **The herd eats only what has grown.** Grass is a whole number of mouthfuls. Each day, the herd
  eats its ration or all that's standing at its own camp, whichever is less, and no other meadow
  loses any. The ration is 1,000 mouthfuls and 40 for each calf that's born, or half of that while
  it waits at a ford, and nothing on the trail. Nothing grows under snow or in a frost. How fast
  grass grows, and how its goodness fades, are only tested.
- **The thaw follows height, slope and weather,** whatever the herd does. On every day, a meadow
  that's no higher and no shadier than another has no more snow, and its grass is no younger. Under
  the same sky, a warmer day never leaves more snow. All of these allow a tie. How much snow falls,
  how much height and sun matter, and that spring really climbs the mountain in each of the first 24
  years, are only tested.
- **The herd waits at an unsafe ford.** It never sets out across water that's over 60 cm deep. Once
  it's told to move, it leaves on the first morning that the water and the calves allow, unless it's
  called back or the season ends. Each day's melted snow goes into the river, and more water never
  makes a ford shallower. The depths themselves, and which legs have a ford, are only tested.
- **No calf is left behind.** The herd keeps the calves that it started the year with, and every one
  is always in its camp. None is born on the trail, or walks one that it's too young for. The
  birthdays, and the age that each leg asks for, are only tested.
- **The calves' dates are exact, given the days of flood.** "Fit" is the first day that a calf can
  go. "Can't leave until" is the first that they all can, with no flood in the way. "Leave by" is
  the last such day before the next birth. Finding the days of flood is only tested.
- **A wait for the calves warns of half rations, given the days of flood,** just when the first day
  that the calves could go is one of those. The line then gives that day, and the day that the herd
  leaves. That keeping the order really brings half rations just then is only tested, at every camp
  on every day of 24 years.
- **Overgrazing has a price.** A day counts against a meadow just when the herd grazes it and leaves
  less than a third of its growth. The warning is due on just those days. If the result that stands
  has any such day, the meadow starts the next year with less vigor, down to 40%. Otherwise it has
  more, up to 100%. Once it's green, a meadow with less vigor has always grown less grass than it
  would have. How many points it loses or regains is only tested.
- **A score is from 0 to 100.** It's the herd's nourishment as a share of the best on offer, rounded
  down, and a day without food earns nothing. How rich each meadow counts as is only tested.
- **A calf's strength is what the herd really ate** in the calf's own thirty days. It's called
  strong or small just as "The goal" says, and no later day takes either back. What a growing calf
  "needs" is enough, and one less isn't. Today's meal gives just what was said, unless you change
  the order. That every calf's thirty days end within the season is only tested.
- **Your flags are what your standing results won.** A result has a flag for each strong calf, and
  in a sixth year alone, one for each meadow left at 100%. A six counts each of its finished years
  once, and no other year. You beat the record just when you have more flags, and fall short just
  when you have fewer. Which sixes have a reckoning is only tested.
- **Nothing you do changes Grandmother's record.** It's worked out from the year's number alone,
  and is the same for every year of a six. How she herds, and her figures, are only tested.
- **Finishing a spring leaves earlier years as they were.** It adds a year, or replaces the latest
  if that's the result that you replayed or stepped back from. It's kept only if it was played on
  the meadows that the year before left. It lowers no score, and no year's count of flags, unless
  you ask for the lower result. It can leave the meadows worse without asking.
- **A saved spring gives back the season that you were playing.** It's saved as its year, its
  meadows' vigors and your steps. Even an altered save gives only a season that its steps lead to.
  A save passes the check on opening only if it's of the next year or the latest, on the meadows
  that the year before left. It's only tested that every good save passes, and that each step does
  the right thing, such as a second Move calling off the first.
- **Stepping back leaves no trace on the spring that you're playing.** It reaches the morning that
  "Stepping back" gives, with no order on it, and the season is exactly what your earlier steps lead
  to. It's available just when a day has passed or an order has been given. A spring that has begun
  stays begun, and one that passed the check on opening still does. Only a step back from a report
  makes a spring a replay, and only of its own result. That result, with its worn meadows, stands
  until another replaces it.

Three things are proved of the page itself, by Stet's experimental model of pages. Start over runs
only after you've said yes. Nothing else writes to storage unless it has just looked for another
tab's play, and found none. And just six functions do the writing: those that start over, finish a
spring, keep a lower replay, repeat a save that failed, save the spring in progress, and mark it as
played. What they write, and whether that look finds another tab's play, are only tested. A browser
has no lock on its storage, so of two tabs that save within a few milliseconds, either may be kept.

**Checked at run time:** a saved year is read only if its scores are from 0 to 100, it has seven
vigors from 40 to 100, and any count of strong calves is from 0 to 4.

**Only tested:** the chart, the forecast, the cards, the report, the controls, the notices, and
saving, with several tabs at once too.

- Three tabs are pressed at random, and after each press, who's behind and what's saved are checked.
  Each kind of failed save is tried against each kind of play in another tab.
- Keeping the years before a damaged one is tried with damage at every byte of a save.
- At every camp in eight years, the dates on the calves' card are the days that the herd really
  sets out on.
- Each meadow's tufts, snow, scars and flowers are read back from the picture on every day of one
  whole climb, with which side of the snowline it's on.
- Signs are measured against the picture's edge at every camp, and calves against the herd at both
  fords.
- Grandmother reaches the top in each of the first 24 years, on healthy meadows.
- The cards are measured at their tallest in a window of 1366 by 768, and the controls there and on
  touch screens from 320 pixels wide.
- When a season begins, the date, Pause, the herd and Move are measured to be on the screen together
  on thirteen phones, upright and sideways, from 320 by 568. Each kind of report is measured from
  320 pixels wide.

The scenery, most colors and the animation were only looked at.

## Choices that the brief left open

- A season is 120 days from 1 April. Its weather and births depend only on the year's number.
- The best grass goes by its age alone, and not by the meal that it would give.
- The score is the herd's nourishment, as a share of each day's best. That's the richest meadow's
  rating, or the herd's own meal if that was better. The herd eats nothing on the trail and half at
  a ford, so 90% is very good.
- A calf has to be 3 days old for an easy walk, and 10 and 30 for the two hard climbs.
- Overgrazing is judged after the day's meal, and the card's figures are from before it. So the card
  also warns you on any morning when the meal will leave too little.
- A tuft is 400 standing mouthfuls, up to 60 tufts. A scar is an overgrazed day or 4 points of lost
  vigor, up to 20 scars. Both round up, and a meadow is all white under 9 cm of snow.
- A storm can snow on grass that has sprouted. It stops growing, but the herd can graze under fresh
  snow, as yaks do.
- Vigor stops falling at 40%.
- For each spring's score, Grandmother plays on the player's meadows, as worn or as healthy as they
  are that year.
- On a sixth report, the flags that she "had by now" include those for her meadows.
- A window that's under 500 pixels high and 1,000 wide is laid out as a phone held sideways, with
  the picture beside all the rest. On a phone, the page scrolls to its top when a season begins.
- The herd never goes back down, and no animal dies.

## What's saved

- Finished years are saved in the browser, with one spring in progress. Start over forgets both.
  It's offered from the first order or tick of the clock, and in any tab that's behind.
- A reload brings back the same morning, paused, and a replay stays a replay. A report stays until
  you leave it. The welcome doesn't return once the clock has been started.
- A replay replaces the earlier result if neither its score nor its number of flags is lower.
  Otherwise the earlier result stands, with its meadows and its flags, unless you press "Keep this
  one instead".
- A year that was finished before there were flags wins none, and is listed as "not counted". A six
  that ended with such a year has no reckoning, and any other says how many weren't counted.
- A replay of such a year counts if it's kept from now on, even one that was already waiting for
  "Keep this one instead". If it's a sixth spring, that six then gets its reckoning.
- A year is saved with its number of strong calves, and its meadows' flags follow from its vigors.
  One with more calves than four or fewer than none is damaged, and so is one with a field that the
  page doesn't know. Grandmother's records aren't saved, but worked out again.
- A damaged save keeps the years before the first damaged one. A spring in progress is dropped if
  it's damaged or doesn't follow from those years. A notice says what was lost, and opening the
  page overwrites nothing. So a notice about the years returns on each visit, until you finish a
  spring or start over.

## The code

In site/src, rules/ has no state or views, and game.stet has the state, the clock and the finished
years. in_progress.stet saves the spring in progress, and other_tabs.stet tells whether another tab
has played. scene/ draws the mountain, panel/ the cards, the report and the reckoning, and chart/
the chart.

It uses Stet's look, icons, dialog, shortcuts, data_table and toasts. It leaves out tooltips, since
each figure is labeled where it stands. Stet has no part for charts here, so that's drawn by hand.
