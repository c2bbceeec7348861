# Reviews

The bugs in both reviews of 9 January 2027 have been fixed, and their questions settled. README.md
gives what holds now.

## 9 January 2027, of 3dfb449

I played the built page in Chromium, with real keys, clicks and tabs. Nothing was changed.

- **The rules:** 18 springs from year 1 to year 600, on whole and worn meadows, with about 3,600
  random presses that included 538 steps back and 62 reloads. Meals, fords, calves' ages, strengths,
  scores and vigors all matched the sums worked from each morning's cards. Every step back and
  reload gave the same cards, chart and meadows as before. I found no fault here.
- **Also tried:** held keys, double clicks, keys in dialogs, B with the clock running, two clocks
  at once, stale tabs, replays, damaged saves, full and blocked storage, 1,000 saved years, and
  windows from 320 to 1,920 pixels wide.

### Bugs, worst first

**1. After a failed save, a tab that has fallen behind destroys another tab's spring.** It's rare,
since it needs storage that was full and then has room.

- Input: with nothing saved, fill the site's local storage. In tab A, Move on 1 April, finish (31%),
  and press "On to next spring". Free the storage. Open tab B, finish year 1 with no order (25%),
  play year 2 to 21 May, and close it. In A, press Next day once, and reload.
- Right answer: A says that it has fallen behind and saves nothing, as README.md has it under
  "What's saved". The reload brings back 21 May of year 2. That's what a stale tab does if no save
  has failed.
- What it did: A showed only the earlier "Your changes couldn't be saved on this device", still
  listed 31%, and saved its own spring over B's. The reload opened 1 April of year 2, with "Your
  spring in progress was dropped". So both tabs' springs were lost. It's the same if B has reached
  year 4. B's finished years survive.

**2. On a short phone, a spring begins with the date, Pause and most of the mountain off the screen.**

- Input: open the page on a touch screen of 390 by 664, and press "Begin the season" without
  scrolling. It's the same at 320 by 568, 360 by 640, 375 by 667 and 390 by 700, but not 390 by 750.
- Right answer: the player can watch the season pass (SPEC.md), and see the date and Pause, as on a
  taller phone. One day can decide a calf, and a day lasts a second and a half.
- What it did: the page scrolled itself down 431 pixels on opening, and stayed there once the clock
  was running. Only the bottom quarter of the picture showed. The date, the flags, Pause and Step
  back were all above the screen. It was the same in year 2. Scrolling up by hand brings them back.

**3. On a phone 320 pixels wide, the report runs off the screen.**

- Input: finish any spring on a touch screen of 320 by 568.
- Right answer: the report fits, as the controls do at that width. The owner asked that phones
  read well.
- What it did: "On to next spring" stuck out of its card and 19 pixels past the screen's edge, and
  the page scrolled sideways. The meadows' table cut through "Vigor next year" and its figures. At
  344 pixels the button still sticks out of its card, and at 360 it fits.

### For the owner to decide

README.md allows each of these, but a player could be hurt by it.

- **Should an old tab be able to erase a later spring without asking?** Leave year 1's report open.
  In another tab, play year 2 to 20 June, and close it. One press of B in the old tab erases those
  80 days, with no warning, and finishing again doesn't bring them back. So does playing a replay
  there, or "Keep this one instead". So does "Begin the season" in a forgotten tab of the same year.
- **Should wear that was stepped back still reach the next spring?** In year 1, move on 13 April,
  24 April, 17 May, 15 June, 2 July and 13 July (90%). Step back from the report to 1 April, and
  move on 13 April, 7 May, 8 June, 15 June, 3 July and 13 July, which overgrazes nothing (79%).
  "On to next spring" starts with three meadows worn by the orders that were taken back. The report
  says so, and offers the choice, but the ticket says "as if I had only ever given the orders that
  remain".
- **Should Start over stop another tab that's in year 1?** With two tabs on 1 May of year 1, start
  over in one, and press Next day in the other. The forgotten spring is saved again, at 2 May.

## 9 January 2027, of bb3d968

A second review of the same code, in Chromium, which looked where the first didn't. Nothing was
changed, and the first review's bugs weren't tried again.

- **Flags and reckonings:** years 1 to 12 and 79 to 84 played through, and about 1,300 random actions
  across three tabs, around the end of a six. No count of flags was wrong, and no finished year was
  lost or lowered unasked.
- **Whether the goal can be reached:** a search of years 1 to 120, in a separate model of the rules.
  It won the same flags as the page in each of the 18 springs above.
- **Also tried:** saves written by three earlier builds, hidden and frozen tabs, the browser's Back
  button, impossible years in a save, the keyboard's focus, Caps Lock, taps as the report arrives,
  dark mode, forced colors, tablets, and phones held sideways.

### Bugs, worst first

**1. A tab that was left running erases a later spring by itself, with nothing pressed in it.** The
first review's question about old tabs needed a press. Here, it's enough to close the other tab.

- Input: with nothing saved, press "Begin the season" in tab A. On 4 April, without pausing, open the
  game in a new tab B of the same window, which hides A. In B, play on to 30 June, and close it. The
  browser shows A. Wait two seconds, and reload.
- Right answer: 30 June, paused. README.md keeps the spring "last played, in whichever tab", and the
  player last played in B. That's what comes back if A was paused first.
- What it did: A's clock started again as soon as A was shown, and saved 5 April over 30 June. There
  was no notice, and the reload opened 5 April. The 86 days and their orders were gone.
- It happens in a single tab too. Leave the page while the clock is running, open its address again,
  and play to 30 June. Press the browser's Back twice. The old page returns with its clock running,
  and saves its April over June.

**2. On a phone held sideways, a spring runs with its date and Pause off the screen, and on a large
one, Move too.** This widens the first review's bug 2, which was seen only on short, upright phones.

- Input: open the page on a touch screen of 915 by 412 or 932 by 430, and press "Begin the season".
- Right answer: the player can watch the season pass and press to move the herd (SPEC.md).
- What it did: the page stayed scrolled down about 370 pixels while the clock ran, with the date,
  Pause and Move all above the screen. At 844 by 390 and 667 by 375, Move showed, but not the date or
  Pause. Scrolling doesn't mend those two, since the date and Move are more than a screen apart.

### For the owner to decide

- **Should a replay that only ties wear the meadows without asking?** README.md allows it. In year
  5, on whole meadows, move on 13 April, 27 April, 28 May, 9 June, 29 June and 9 July: 87%, two
  flags, and every meadow whole. Replay with 13 April, 23 April, 28 May, 9 June, 27 June and 9 July:
  87% and two flags again. It replaces the first with no choice offered, and leaves Birch Hollow at
  43% and Raven Corrie at 67%. Neither can be whole after year 6, so that costs two flags.
- **Should "Waiting for the calves" say that half rations will follow?** In year 6, on whole meadows,
  move on 19 April, 17 May, 27 May and 2 June. It says "Waiting for the calves, who can go on
  11 June", but the calf is fit on 5 June, and the rest of the wait is the river's. The herd goes on
  half rations for those six days, and Dawa and Pema end small, at 67 and 68. Press Move on 11 June
  instead, and it leaves on the same day, with both strong. Only the calf's "fit 5 Jun" and the
  forecast's depths hint at this beforehand.
- **Should there be a way out of a replay?** "Replay this spring" is beside "On to next spring", and
  doesn't ask. Once it's pressed, neither Step back nor a reload returns to the report, and the only
  way on to the next year is through all 120 days.
- **Should every record be beatable?** In years 79 to 84, the welcome says "Beat Grandmother's record
  of 28", but by the search, 28 is the most that any play can win. Year 81 allows only three strong
  calves, and year 82 only two. Its best plan "matched" her on the page. The search beat each of the
  other 19 records, starting from whole meadows.
