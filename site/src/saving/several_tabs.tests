// Every test in which two or more tabs share their saves. A tab falls behind once another has
// played, and then changes nothing that's saved.
import random
import test_tabs { BrowserTab, css, open_tab, wait }

import ../testing/playing {
  finish_season, for_82_and_four, keep, pass_days, play, replaying_31, sparing_sixth, start_over,
  take_up,
}
import ../testing/reading {
  all_saved, flags_shown, goal, is_behind, morning, notices, past_reckonings, progress, reckoning,
  springs, today,
}
import ../testing/saves { open_after, open_old_save_in, open_with }
import ./full_storage { in_year_2_with_nothing_saved }

with test_tabs

// What puts a tab behind, and how it catches up.

test "the spring that's kept is that of the first tab to play, until another takes it up" {
  (first, second) = (open_tab("/"), open_tab("/"))
  pass_days(first, 5)
  pass_days(second, 2)
  expect morning(second) == "3 April of Year 1" and morning(open_tab("/")) == "6 April of Year 1"
  take_up(second)
  pass_days(second, 1)
  pass_days(first, 3)
  expect morning(open_tab("/")) == "7 April of Year 1"
}

test "hurrying, asking for help and pressing M at the highest camp put nobody behind" {
  set_time_limit(120s)
  tab = open_tab("/")
  play(tab, "1 April, 3 April, 4 April, 6 April, 7 April, 8 April", until: "1 July")
  other = open_tab("/")
  expect tab.texts(css(".here h2")) == ["Sky Meadow"]
  for key in ["f", "m"] { tab.press(key) }
  tab.click("Help")
  expect not is_behind(other)
}

test "a tab that was left running pauses, and offers the spring that another tab played" {
  set_time_limit(120s)
  left_running = open_tab("/")
  left_running.click("Begin the season")
  wait(3500ms)
  expect morning(left_running) == "3 April of Year 1"
  left_running.hide()
  tab = open_tab("/")
  play(tab, "", until: "29 June")
  tab.close()
  left_running.show()
  wait(2s)
  expect is_behind(left_running) and left_running.is_visible("Paused")

  if each(true, false) { take_up(left_running) } else { left_running.reload() }
  wait(2s)
  expect morning(left_running) == "29 June of Year 1" and left_running.is_visible("Paused")
  expect not is_behind(left_running)
  pass_days(left_running, 1)
  left_running.reload()
  expect morning(left_running) == "30 June of Year 1"
}

test "choosing a lower replay puts a tab that has opened the next year behind, and is what's kept" {
  set_time_limit(120s)
  tab = replaying_31()
  finish_season(tab)
  gone_on = open_tab("/")
  gone_on.click("On to next spring")
  tab.click(keep)
  later = open_tab("/")
  expect is_behind(gone_on) and notices(later) == []
  expect later.texts(css(".score b"))[0] == "25%" and springs(later) == ["Year 1: 25%"]
}

test "when two tabs step back from one report, the first to do so has its new result kept" {
  set_time_limit(120s)
  first = open_tab("/")
  finish_season(first)
  second = open_tab("/")
  for tab in [first, second] { tab.click("Step back") }
  expect not is_behind(first) and is_behind(second)
  for _ in 0..45 { first.press("b") }
  expect morning(open_tab("/")) == "14 June of Year 1"
  play(first, "14 June")
  pass_days(second, 1)
  expect is_behind(second) and not is_behind(first)
  expect springs(second) == ["Year 1: {first.texts(css(".score b"))[0]}"]
}

test "two tabs that play at once keep one result for each year" {
  set_time_limit(120s)
  (first, second) = (open_tab("/"), open_tab("/"))
  first.set_frame_rate(4)
  first.click("Play")
  wait(10s)
  second.click("Move to Juniper Bank")
  finish_season(second)

  // The second tab began later, so it has to take up the first's result and replay it.
  score = second.texts(css(".score b"))[0]
  expect first.texts(css(".score b"))[0] == "25%" and score != "25%"
  expect springs(first) == ["Year 1: 25%"]
  expect is_behind(second) and not is_behind(first)
  take_up(second)
  second.click("Replay this spring")
  expect not is_behind(second)
  second.click("Move to Juniper Bank")
  finish_season(second)
  expect springs(first) == ["Year 1: {score}"]
  expect is_behind(first) and not is_behind(second)

  // The next year starts from the spring that was kept, which spared Home Fields.
  take_up(first)
  first.click("On to next spring")
  expect first.texts(css(".here dd"))[2] == "100%"
  finish_season(first)
  both_years = springs(first)
  expect both_years.size == 2

  // It's now too late for the other tab to play the first year again.
  second.click("Replay this spring")
  expect is_behind(second)
  finish_season(second)
  expect second.texts(css(".score b"))[0] == "25%"
  expect springs(second) == both_years
  take_up(second)
  second.click("On to next spring")
  expect second.texts(css(".year")) == ["Year 3 · An early, warm spring"]
  expect not is_behind(second)
}

test "the choice is withdrawn once another tab has finished the next year" {
  set_time_limit(120s)
  tab = replaying_31()
  finish_season(tab)
  other = open_tab("/")
  other.click("On to next spring")
  finish_season(other)
  expect not tab.is_visible(keep) and is_behind(tab)
  expect springs(tab)[0] == "Year 1: 31%" and springs(tab).size == 2
}

// A tab that's behind changes nothing that's saved.

test "a tab that was left open doesn't overwrite a spring that was finished in another" {
  set_time_limit(120s)
  (left_open, tab) = (open_tab("/"), open_tab("/"))
  tab.click("Move to Juniper Bank")
  finish_season(tab)
  expect springs(tab) == ["Year 1: 31%"]
  was_told_in_time = is_behind(left_open)
  finish_season(left_open)
  expect springs(tab) == ["Year 1: 31%"]
  expect was_told_in_time
}

test "a tab that's behind saves nothing, even if it ends with the same result" {
  set_time_limit(120s)
  (tab, behind) = (open_tab("/"), open_tab("/"))
  finish_season(tab)
  tab.click("On to next spring")
  pass_days(tab, 4)
  finish_season(behind)
  expect morning(open_tab("/")) == "5 April of Year 2"
}

test "flags count once, however many tabs win them, and a tab that's behind takes none away" {
  set_time_limit(120s)
  (first, second, behind) = (open_tab("/"), open_tab("/"), open_tab("/"))
  for tab in [first, second] { play(tab, for_82_and_four, until: "29 July") }
  for tab in [first, second] { pass_days(tab, 1) }
  finish_season(behind)
  take_up(second)
  second.click("Replay this spring")
  play(second, for_82_and_four)
  for tab in [first, second, behind, open_tab("/")] {
    expect flags_shown(tab) == (["4 flags", "Years 1 to 6: 4 flags in all"], 4)
  }
}

test "leaving an old report doesn't lose the spring that another tab is partway through" {
  set_time_limit(120s)
  left_open = open_tab("/")
  finish_season(left_open)
  tab = open_tab("/")
  tab.click("On to next spring")
  pass_days(tab, 9)
  for key in ["m", "p", "n"] { left_open.press(key) }
  (button, opens) =
    each(("On to next spring", "10 April of Year 2"), ("Replay this spring", "1 April of Year 1"))
  left_open.click(button)
  expect morning(left_open) == opens and morning(open_tab("/")) == "10 April of Year 2"
}

test "a report that has fallen behind can be stepped back from, but saves nothing" {
  set_time_limit(120s)
  tab = open_tab("/")
  finish_season(tab)
  other = open_tab("/")
  match each("forgets it", "does better", "finishes the next year") {
    "forgets it" => start_over(other)
    "does better" => {
      for button in ["Replay this spring", "Move to Juniper Bank"] { other.click(button) }
      finish_season(other)
    }
    else => {
      other.click("On to next spring")
      finish_season(other)
    }
  }

  saved = (tab.stored(:local, "springs"), tab.stored(:local, "spring"))
  tab.click("Step back")
  expect morning(tab) == "29 July of Year 1" and is_behind(tab)
  pass_days(tab, 1)
  expect (tab.stored(:local, "springs"), tab.stored(:local, "spring")) == saved
}

// Opens another tab on a report, plays the next year until this morning, and closes it.
fn go_on_elsewhere(until: Str) {
  tab = open_tab("/")
  tab.click("On to next spring")
  play(tab, "", until: until)
  tab.close()
}

test "stepping back from an old report doesn't erase the next year" {
  set_time_limit(120s)
  tab = open_tab("/")
  play(tab, "")
  go_on_elsewhere("20 June")
  tab.click("Step back")
  tab.click("Next day")
  tab.reload()
  expect morning(tab) == "20 June of Year 2" and springs(tab) == ["Year 1: 25%"]
}

test "an old report's lower replay can't be kept once another tab has gone on" {
  set_time_limit(120s)
  tab = open_tab("/")
  play(tab, "1 April")
  tab.click("Replay this spring")
  play(tab, "")
  expect tab.is_visible(keep)
  go_on_elsewhere("21 April")
  expect is_behind(tab) and not tab.is_visible(keep)
  tab.reload()
  expect morning(tab) == "21 April of Year 2" and springs(tab) == ["Year 1: 31%"]
}

// Start over reaches every tab.

test "a tab that's behind offers Start over, and only a yes puts it ahead" {
  (first, second) = (open_tab("/"), open_tab("/"))
  expect not first.is_visible("Start over")
  play(second, "", until: "11 April")
  expect is_behind(first) and first.is_visible("Start over")
  first.click("Start over")
  first.press("escape")
  expect is_behind(first) and today(open_tab("/")) == "11 April"
  start_over(first)
  expect not is_behind(first) and is_behind(second)
  take_up(second)
  expect today(second) == "1 April" and second.is_visible("Begin the season")
}

test "starting over forgets the spring in progress, and a tab that's behind doesn't put it back" {
  first = open_old_save_in(2)
  pass_days(first, each(0, 3))
  second = open_tab("/")
  start_over(first)
  pass_days(second, 1)
  expect is_behind(second)
  third = open_tab("/")
  expect morning(third) == "1 April of Year 1" and springs(third) == [] and notices(third) == []
}

test "starting over forgets a replay of the first year too" {
  set_time_limit(120s)
  replaying = open_tab("/")
  finish_season(replaying)
  replaying.click("Replay this spring")
  pass_days(replaying, 3)
  tab = open_tab("/")
  start_over(tab)
  pass_days(replaying, 1)
  expect is_behind(replaying) and morning(open_tab("/")) == "1 April of Year 1"
}

test "a day in another tab doesn't undo Start over" {
  first = open_tab("/")
  play(first, "", until: "1 May")
  second = open_tab("/")
  expect not is_behind(first) and not is_behind(second)
  start_over(first)
  pass_days(second, 1)
  expect is_behind(second)
  for tab in [second, first] {
    tab.reload()
    expect morning(tab) == "1 April of Year 1" and notices(tab) == []
  }
}

test "a spring from a game that was forgotten isn't added to the new one" {
  set_time_limit(120s)
  forgotten = open_old_save_in(2, vigors: [40, 40, 40, 40, 40, 40, 40])
  tab = open_tab("/")
  start_over(tab)
  finish_season(tab)
  finish_season(forgotten)
  expect springs(tab) == ["Year 1: 25%"]
  expect is_behind(forgotten) and not is_behind(tab)
}

test "starting over takes down the flags and the reckoning, in every tab" {
  set_time_limit(120s)
  tab = open_after([1, 4, 4, 4, 2])
  play(tab, sparing_sixth)
  other = open_tab("/")
  expect reckoning(other).size == 3
  start_over(tab)
  for one in [tab, other] {
    expect reckoning(one) == [] and past_reckonings(one) == [] and flags_shown(one).1 == 0
    expect goal(one) == "You have 0 flags. Grandmother's record is 22."
  }
}

// A tab that wasn't told of another's play finds it before it saves.

test "a tab that hasn't heard that it's behind still saves nothing" {
  tab = open_old_save_in(2)
  tab.store(:local, "springs", saves.years([]), is_heard: false)
  pass_days(tab, 1)
  expect is_behind(tab) and tab.stored(:local, "spring") is none
}

test "a tab that hasn't heard that it's behind saves nothing when it steps back" {
  tab = open_old_save_in(2)
  pass_days(tab, 2)
  saved = tab.stored(:local, "spring")
  tab.store(:local, "springs", saves.years([]), is_heard: false)
  tab.click("Step back")
  expect is_behind(tab) and tab.stored(:local, "spring") == saved
}

test "a page that hasn't heard of a save that left no mark is behind all the same" {
  tab = open_tab("/")
  pass_days(tab, 1)
  later = saves.spring("", until: "3 April")
  tab.store(:local, "spring", later, is_heard: false)
  tab.click("Step back")
  expect is_behind(tab) and tab.stored(:local, "spring") == later
}

// A page that's frozen, or waiting for the Back button, hears nothing of what other tabs save. So
// they play in a browser of their own, and their saves are slipped into this one.
fn play_unheard(tab: BrowserTab, steps: fn(BrowserTab)) {
  other = open_tab("/", browser: "other")
  for (key, text) in all_saved(tab) { other.store(:local, key, text) }
  other.reload()
  steps(other)
  for (key, text) in all_saved(other) { tab.store(:local, key, text, is_heard: false) }
}

test "a page that comes back with its clock running pauses, even if the play that it missed was undone" {
  tab = open_tab("/")
  tab.click("Begin the season")
  wait(3500ms)
  keys = each("nnnnn", "nb")
  play_unheard(tab, other => for key in keys.chars { other.press("{key}") })
  saved = all_saved(tab)
  wait(2s)
  expect is_behind(tab) and tab.is_visible("Paused") and all_saved(tab) == saved
}

// The first year stands at 31%, and a replay with no order has just scored 25%.
fn open_on_lower_replay() -> BrowserTab {
  earlier = saves.year(1, score: 31, rival_score: 82, vigors: [100, 40, 100, 100, 100, 100, 100])
  open_with(years: saves.years([earlier]), spring: saves.spring("", replaces: earlier))
}

test "a report that hasn't heard that it's behind changes nothing, whatever is pressed" {
  set_time_limit(120s)
  tab = open_on_lower_replay()
  play_unheard(tab, other => other.click("Step back"))
  saved = all_saved(tab)
  tab.click(each(keep, "Replay this spring", "On to next spring", "Step back"))
  expect is_behind(tab) and all_saved(tab) == saved
}

// A tab whose save found no room falls behind like any other.

test "a tab that failed to save doesn't save over another tab's spring" {
  set_time_limit(120s)
  tab = in_year_2_with_nothing_saved()
  other = open_tab("/")
  play(other, "")
  other.click("On to next spring")
  play(other, "", until: "21 May")
  other.close()
  pass_days(tab, 1)
  expect is_behind(tab)

  if each(false, true) {
    take_up(tab)
  } else {
    tab.reload()
    expect notices(tab) == []
  }

  expect morning(tab) == "21 May of Year 2" and springs(tab) == ["Year 1: 25%"]
  pass_days(tab, 1)
  expect notices(tab) == []
  tab.reload()
  expect morning(tab) == "22 May of Year 2" and springs(tab) == ["Year 1: 25%"]
}

// From 29 July, these change the spring, finish the year, go on to the next, and forget them all.
const ways_to_play: List<Text> = [
  "Step back",
  "Step back, Move to Birch Hollow, Next day, Next day",
  "Next day, On to next spring, Next day",
  "Start over, Forget my springs",
]

fn click_all(tab: BrowserTab, buttons: Str) {
  for button in buttons.split_text(", ") { tab.click(button) }
}

fn play_on(tab: BrowserTab) {
  tab.press(if tab.is_enabled("Next day") { "n" } else { "b" })
}

test "whatever failed to be saved, the tab is behind just if another has played since" {
  set_time_limit(4m)
  tab = open_with(spring: saves.spring("1 April", until: "29 July"))
  tab.set_storage_full(true)
  click_all(tab, ways_to_play[each(0..4)])
  tab.set_storage_full(false)
  other = open_tab("/")
  if ways_to_play.get(each(0..=4)) is some(buttons) {
    click_all(other, buttons)
    saved = all_saved(tab)
    expect is_behind(tab)
    play_on(tab)
    take_up(tab)
    expect all_saved(tab) == saved and progress(tab) == progress(other) and not is_behind(other)
  }

  play_on(tab)
  expect not is_behind(tab) and is_behind(other)
  other.reload()
  expect progress(other) == progress(tab) and notices(other) == []
}

// Three tabs are pressed at random.

table Press  | target: Str             | is_play: Bool {
  next_day   | "Next day"              | true
  step_back  | "Step back"             | true
  order      | "Move to Juniper Bank"  | true
  keep_lower | "Keep this one instead" | true
  replay     | "Replay this spring"    | false
  go_on      | "On to next spring"     | false
}

test "whatever three tabs do, just those that have missed some play are behind, and they save nothing" {
  set_time_limit(4m)
  var rng = random.new(each(0..8))

  // They begin on the report of a lower replay, where every kind of press is close at hand.
  reloaded = open_on_lower_replay()
  tabs = List.filled_by(3, _ => open_tab("/"))
  var has_missed = [false; 3]

  for turn in 0..20 {
    i = rng.below(3)
    (tab, before, was_behind) = (tabs[i], all_saved(reloaded), has_missed[i])
    presses = Press.all.filter(it => tab.is_visible(it.target) and tab.is_enabled(it.target))
    if was_behind and rng.below(2) == 0 {
      if rng.below(3) == 0 { tab.reload() } else { take_up(tab) }
      has_missed[i] = false
      expect all_saved(tab) == before and progress(tab) == progress(reloaded)
    } else if turn > 14 and rng.below(4) == 0 and (was_behind or tab.is_visible("Start over")) {
      start_over(tab)
      for other in 0..3 { has_missed[other] = other != i }
      reloaded.reload()
      expect morning(reloaded) == "1 April of Year 1" and springs(reloaded) == []
    } else {
      press = presses[rng.below(presses.size)]
      tab.click(press.target)
      reloaded.reload()
      if was_behind {
        expect all_saved(tab) == before

        // Going on to the year that's saved takes it up.
        if press == :go_on and morning(tab) == morning(reloaded) { has_missed[i] = false }
      } else {
        expect progress(reloaded) == progress(tab)
        if press.is_play {
          for other in 0..3 { has_missed[other] = other != i }
        }
      }
    }

    expect tabs.map(one => is_behind(one)) == has_missed and notices(reloaded) == []
  }
}
