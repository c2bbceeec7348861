# Following the Grass Uphill

This is a short game about keeping pace with the spring. As the snow retreats up a mountain, you
choose when to move a yak herd up through its seven camps. Young grass feeds best, but snowmelt
floods the fords, calves need time before a hard climb, and an overgrazed meadow grows less next
year. Your goal is to win more prayer flags in six springs than Grandmother did when she was young.

It's a web page in HTML and SVG. It's written in Stet, whose pages are experimental, and it has been
tried only in Chromium.

Below are [how to play](#play-a-spring), [the rules](#the-rules), [the limits](#limits),
[what is proved](#what-is-proved), [what is only tested](#what-is-only-tested) and
[the code](#the-code).

## Play a spring

Run this in the project's folder, and open http://127.0.0.1:8080. It needs Node 22.15 or later.

    stet run --watch

Press **Begin the season**, and a spring passes in about three and a half minutes. The cards tell
you about the grass, the weather and the calves, and the chart shows how closely you follow the best
grass. When the spring ends, a report compares you with Grandmother.

| Button | Key | What it does |
|-|-|-|
| Move | M | It sends the herd to its next camp, or calls off a move that's waiting. |
| Play, Pause | P | It starts or stops the clock. |
| Next day | N | It goes on to the next morning. |
| Step back | B | It takes back this morning's orders, or a day. |
| Fast | F | It runs the clock three times as quickly. |

Here is a good first spring. Start in year 1, leave the clock stopped, and go from morning to
morning with **Next day**.

1. Press **Move** on 13 April, 24 April, 17 May, 15 June, 2 July and 13 July.
2. Go on until the report appears, after 29 July.
3. You score 90% to Grandmother's 82%, and win four flags.

## The rules

### The mountain

- A season is 120 days from 1 April. Its weather and births depend only on the year's number.
- Each meadow thaws by its height, its slope and the weather. Nothing grows under snow or in a
  frost.
- A storm can snow on grass that has sprouted. The herd can still graze there, as yaks do.
- The best grass goes by its age alone, and not by the meal that it would give.
- Each day's melted snow goes into the river, and swells the fords.

### Moving

- Once it's told to move, the herd leaves on the first morning that the water and the calves allow,
  unless you call it off or the season ends. It never goes back down, and no animal dies.
- It never sets out across water that's over 60 cm deep, and waits at the ford instead.
- It never leaves a calf behind, and no calf is born on the trail. A calf has to be 3 days old for
  an easy walk, and 10 and 30 for the two hard climbs.
- On the calves' card, "fit" is the first day that a calf can go. "Can't leave until" is the first
  that they all can, with no flood in the way. "Leave by" is the last such day before the next
  birth.
- If the ford will be in flood on the first day that the calves could go, a wait for them warns of
  half rations. The warning gives that day, and the day that the herd leaves.

### Grazing

- Grass is counted in whole mouthfuls. Each day, the herd eats its ration or all that's standing at
  its own camp, whichever is less.
- The ration is 1,000 mouthfuls, and 40 for each calf that's born. It's half of that while the herd
  waits at a ford, and nothing on the trail.
- A meadow is overgrazed on a day when the herd grazes it and leaves less than a third of its
  growth. The card's figures are from before the meal, so it warns you on the morning of each such
  day.
- An overgrazed meadow starts the next year with less vigor, down to 40%, and grows less grass. Any
  other meadow starts it with more, up to 100%.

### Scores and flags

- **A score** is the herd's nourishment as a share of each day's best, rounded down. A day's best is
  the richest meadow's rating, or the herd's own meal if that was better. Walks and fords cost
  meals, so 90% is very good. Grandmother's score is for the same spring, on your meadows.
- **A calf's strength** is the herd's nourishment on the thirty days that begin with its birthday,
  divided by 30 and rounded down. It's *strong* as soon as that reaches 75, *small* as soon as 100
  on every remaining day wouldn't get it there, and *growing* until then. Strength changes no
  ration, walk, date or score.
- **Flags** are counted in sixes, which are years 1 to 6, 7 to 12, and so on. A finished spring wins
  a flag for each strong calf, and the sixth also wins one for each meadow that it leaves at 100%
  vigor.
- **Grandmother's record** is the flags that she won in the same six springs, starting each six with
  every meadow whole and living with her own wear. It has nothing to do with her scores. On a sixth
  report, the flags that she "had by now" include those for her meadows.
- **The reckoning** compares your flags with her record. It leads the sixth spring's report, and
  stays listed. Play goes on with the meadows as they were left, and the flags start from none.

### Stepping back

- **Step back** takes back all of this morning's orders. If there are none, it goes to the morning
  before, as that was before any order given on it. From the report, it goes to 29 July.
- An order that was called off still counts as given. M at the highest camp isn't an order.
- From there, the herd and the mountain go on as if you had only ever given the orders that remain.
- It pauses the clock, and costs nothing. On 1 April with no order, it's unavailable.

### Replays

- A spring becomes a replay when you press **Replay this spring**, or step back from a report whose
  result was kept.
- Each year has one result that *stands*. Only its score, its flags and its worn meadows count. The
  earlier result stands while you replay it, even if you've taken back the orders that led to it.
- A finished replay replaces it if neither the score nor the number of flags is lower, even if the
  meadows are left worse. Otherwise the earlier result still stands, unless you press **Keep this
  one instead**.
- The only way on from a replay to the next year is to finish it.

### What's saved

- The browser saves your finished years, and one spring in progress. Grandmother's records aren't
  saved, but worked out again.
- A year is saved as its two scores, its number of strong calves and its meadows' vigors. The spring
  is saved as its year, its vigors, your steps and any result that it's replaying.
- A reload brings back the same morning, paused, and you can still step back from it. A replay stays
  a replay, and a report stays until you leave it.
- Once a spring's clock has been started, neither a reload nor a step back brings back its welcome.
- **Start over** forgets it all, after asking. It's offered from the first order or tick of the
  clock, and in any tab that has fallen behind.
- If a save finds no room, the tab saves with its next step once there's room.

### Old and damaged saves

- A year that was finished before there were flags wins none, and is listed as "not counted". A six
  that ended with such a year has no reckoning, and any other says how many weren't counted.
- Such a year counts once a replay of it is kept, even a replay that was already waiting for "Keep
  this one instead" before there were flags. If it's a sixth spring, its six then gets a reckoning.
- A year is damaged unless its scores are from 0 to 100, it has seven vigors from 40 to 100, any
  count of strong calves is from 0 to 4, and the page knows all its fields. That's checked each time
  that a save is read, and the years before the first damaged one are kept.
- A spring in progress is dropped if it's damaged, or doesn't follow from the years that are kept.
- A notice says what was lost, and opening the page overwrites nothing. So a notice about the years
  returns on each visit, until you finish a spring or start over.

### Several tabs

No tab replaces play that it hasn't seen, unless you say yes to Start over.

- A tab **falls behind** as soon as another has played, stepped back, kept a result or started over
  since this one last opened, took up or saved its spring. Starting the clock is play, and so is a
  day that's then stepped back. Only opening the page or a spring puts nobody behind. A page that
  the browser's Back button brings back counts as a tab.
- It pauses, says so, and offers **Take up the saved spring**, which brings what a reload would.
  "On to next spring" takes that up too, if it's the next year.
- Until then, you can still play, step back or replay there, but it stays behind and changes nothing
  that's saved. It doesn't offer "Keep this one instead".
- A tab whose save found no room falls behind like any other, and loses what it hadn't saved.

### The picture and the window

- A tuft is 400 standing mouthfuls, up to 60 tufts. A scar is an overgrazed day or 4 points of lost
  vigor, up to 20 scars. Both round up, and a meadow is all white under 9 cm of snow.
- A window that's under 500 pixels high, and from 520 to 999 wide, is laid out as a phone held
  sideways, with the picture beside all the rest. Any other has one column if it's under 900 wide.
- In a window under 900 pixels wide, or on a touch screen, the page scrolls to its top when a season
  begins.

## Limits

- In a rare six, such as years 79 to 84, Grandmother's record can only be matched.
- A browser has no lock on its storage. So if two tabs save within a few milliseconds, either may be
  kept.

## What is proved

These are proved of the rules' code, in site/src/rules. The proofs leave out a number too large for
64 bits, which would panic.

- **The herd eats only what has grown.** Each meal is just as "Grazing" says, and no other meadow
  loses any grass. Grass grows only when "The mountain" allows.
- **The thaw follows height, slope and weather,** whatever the herd does. On every day, a meadow
  that's no higher and no shadier than another has no more snow, and its grass is no younger. Under
  the same sky, a warmer day never leaves more snow. All of these allow a tie.
- **The herd waits at an unsafe ford,** and leaves just when "Moving" says. All the melted snow
  reaches the river, and more water never makes a ford shallower.
- **No calf is left behind.** The herd keeps the calves that it started the year with, and every one
  is always in its camp. None is born on the trail, or walks one that it's too young for.
- **The calves' dates are exact,** and so is the day of a warning of half rations, given the days of
  flood.
- **Overgrazing has a price.** The days that count against a meadow, and the warnings, are just
  those that "Grazing" gives, and its vigor falls or rises as that says. Once it's green, a meadow
  with less vigor has always grown less grass than it would have.
- **A score is from 0 to 100,** and is exactly the herd's share. A day without food earns nothing.
- **A calf's strength is what the herd really ate** in the calf's own thirty days. It's called
  strong or small just when it should be, and no later day takes either back. What a growing calf
  "needs" is enough, and one less isn't. Today's meal gives just what was said, unless you change
  the order.
- **Your flags are what your standing results won.** A six counts each of its finished years once,
  and no other year. You beat the record just when you have more flags, and fall short just when you
  have fewer.
- **Nothing you do changes Grandmother's record.** It's worked out from the year's number alone, and
  is the same for every year of a six.
- **Finishing a spring leaves earlier years as they were.** It adds a year, or replaces the latest
  if that's the result that you replayed. It lowers no score, and no year's count of flags, unless
  you ask. It's kept only if it was played on the meadows that the year before left.
- **A saved spring gives back the season that you were playing.** Even an altered save gives only a
  season that its steps lead to. A save passes the check on opening only if it's of the next year or
  the latest, on the meadows that the year before left.
- **Stepping back leaves no trace on the spring that you're playing.** It reaches the morning that
  "Stepping back" gives, with no order on it, and the season is exactly what your earlier steps lead
  to. It's available just when a day has passed or an order has been given. A spring that has begun
  stays begun, and one that passed the check on opening still does. Only a step back from a report
  makes a spring a replay, and only of its own result.

These are proved of the page itself, by Stet's experimental model of pages.

- **Start over runs only after you've said yes.**
- **Nothing else writes to storage unless it has just looked for another tab's play,** and found
  none.
- **Just five functions do the writing.** They start over, keep a result, repeat a failed save of
  the years, save the spring in progress, and mark it as played.

## What is only tested

**The page's use of the rules** is only tested. That means that it shows the right figures and
dates, passes on your presses and choices, and saves and reads back the right spring. It covers the
chart, the forecast, the cards, the report, the controls and the notices. These are only tested too.

- **The grass.** Tests check how fast it grows, how its goodness fades, how rich a meadow counts as,
  and how many points of vigor it loses or regains.
- **The thaw.** Tests check how much snow falls, how much height and sun matter, and that spring
  really climbs the mountain in each of the first 24 years.
- **The fords.** Tests check their depths, which legs have one, and the finding of the days of
  flood.
- **The calves.** Tests check their birthdays, the age that each leg asks for, and that their thirty
  days end within the season. At every camp in eight years, the card's dates are the days that the
  herd really sets out on. At every camp on every day of 24 years, half rations follow just as the
  warning says.
- **Grandmother.** Tests check how she herds, her figures, and which sixes have a reckoning. She
  reaches the top in each of the first 24 years, on healthy meadows.
- **Saves.** Tests check what's written, that every good save passes the check on opening, and that
  each step does the right thing, such as a second Move calling off the first. Keeping the years
  before a damaged one is tried with damage at every byte of a save.
- **Several tabs.** Tests check that the look for another tab's play finds it. Three tabs are
  pressed at random, and after each press, who's behind and what's saved are checked. Each kind of
  failed save is tried against each kind of play in another tab.
- **The picture.** Each meadow's tufts, snow, scars and flowers are read back on every day of one
  whole climb, with which side of the snowline it's on. Signs are measured against the picture's
  edge at every camp, and calves against the herd at both fords.
- **The layouts.** The cards are measured at their tallest in a window of 1366 by 768, and the
  controls there and on touch screens from 320 pixels wide. When a season begins, the date, Pause,
  the herd and Move are on the screen together on thirteen phones, upright and sideways, from 320 by
  568. Each kind of report is measured from 320 pixels wide.

The scenery, most colors and the animation were only looked at.

## The code

A change has to pass both of these.

    stet prove --thorough
    stet test --thorough --scripts

| In site/src | What's there |
|-|-|
| rules/ | It has the rules and their claims, with no state or views. |
| game.stet | It has the spring that's being played, and all that a player can do with it. |
| clock.stet | It turns real time into days. |
| standings.stet | It works out the flags, and whether a result stands. |
| saving/ | saving.stet decides what to open and save. The others hold the finished years, the spring in progress, and whether this tab has fallen behind. |
| app.stet, app.css | They put the page together. app.css describes the layouts, and has every rule about the window's size. |
| scene/, panel/, chart/ | They draw the mountain, the cards and the report, and the chart. |
| testing/ | It has what the page tests share: presses, readings, and saves that are written by hand. |

Each .tests file is named for the code or the subject that it tests.

The page uses Stet's look, icons, dialog, shortcuts, data_table and toasts. It leaves out tooltips,
since each figure is labeled where it stands. Stet has no part for charts here, so that's drawn by
hand.
