// A tab falls behind once another has played, and then changes nothing that's saved.
import random
import test_tabs { BrowserTab, open_tab, wait }

import ./testing/playing { keep, pass_days, play, start_over, take_up }
import ./testing/reading { all_saved, is_behind, morning, notices, progress, springs }
import ./testing/saves { open_with }

with test_tabs

test "a tab that was left running pauses, and offers the spring that another tab played" {
  set_time_limit(120s)
  left_running = open_tab("/")
  left_running.click("Begin the season")
  wait(3500ms)
  expect morning(left_running) == "3 April of Year 1"
  left_running.hide()
  tab = open_tab("/")
  play(tab, "", until: "29 June")
  tab.close()
  left_running.show()
  wait(2s)
  expect is_behind(left_running) and left_running.is_visible("Paused")

  if each(true, false) { take_up(left_running) } else { left_running.reload() }
  wait(2s)
  expect morning(left_running) == "29 June of Year 1" and left_running.is_visible("Paused")
  expect not is_behind(left_running)
  pass_days(left_running, 1)
  left_running.reload()
  expect morning(left_running) == "30 June of Year 1"
}

// Opens another tab on a report, plays the next year until this morning, and closes it.
fn go_on_elsewhere(until: Str) {
  tab = open_tab("/")
  tab.click("On to next spring")
  play(tab, "", until: until)
  tab.close()
}

test "stepping back from an old report doesn't erase the next year" {
  set_time_limit(120s)
  tab = open_tab("/")
  play(tab, "")
  go_on_elsewhere("20 June")
  tab.click("Step back")
  tab.click("Next day")
  tab.reload()
  expect morning(tab) == "20 June of Year 2" and springs(tab) == ["Year 1: 25%"]
}

test "an old report's lower replay can't be kept once another tab has gone on" {
  set_time_limit(120s)
  tab = open_tab("/")
  play(tab, "1 April")
  tab.click("Replay this spring")
  play(tab, "")
  expect tab.is_visible(keep)
  go_on_elsewhere("21 April")
  expect is_behind(tab) and not tab.is_visible(keep)
  tab.reload()
  expect morning(tab) == "21 April of Year 2" and springs(tab) == ["Year 1: 31%"]
}

test "a day in another tab doesn't undo Start over" {
  first = open_tab("/")
  play(first, "", until: "1 May")
  second = open_tab("/")
  expect not is_behind(first) and not is_behind(second)
  start_over(first)
  pass_days(second, 1)
  expect is_behind(second)
  for tab in [second, first] {
    tab.reload()
    expect morning(tab) == "1 April of Year 1" and notices(tab) == []
  }
}

// A page that's frozen, or waiting for the Back button, hears nothing of what other tabs save. So
// they play in a browser of their own, and their saves are slipped into this one.
fn play_unheard(tab: BrowserTab, steps: fn(BrowserTab)) {
  other = open_tab("/", browser: "other")
  for (key, text) in all_saved(tab) { other.store(:local, key, text) }
  other.reload()
  steps(other)
  for (key, text) in all_saved(other) { tab.store(:local, key, text, is_heard: false) }
}

test "a page that hasn't heard of a save that left no mark is behind all the same" {
  tab = open_tab("/")
  pass_days(tab, 1)
  later = saves.spring("", until: "3 April")
  tab.store(:local, "spring", later, is_heard: false)
  tab.click("Step back")
  expect is_behind(tab) and tab.stored(:local, "spring") == later
}

test "a page that comes back with its clock running pauses, even if the play that it missed was undone" {
  tab = open_tab("/")
  tab.click("Begin the season")
  wait(3500ms)
  keys = each("nnnnn", "nb")
  play_unheard(tab, other => for key in keys.chars { other.press("{key}") })
  saved = all_saved(tab)
  wait(2s)
  expect is_behind(tab) and tab.is_visible("Paused") and all_saved(tab) == saved
}

// The first year stands at 31%, and a replay with no order has just scored 25%.
fn open_on_lower_replay() -> BrowserTab {
  earlier = saves.year(1, score: 31, rival_score: 82, vigors: [100, 40, 100, 100, 100, 100, 100])
  open_with(years: saves.years([earlier]), spring: saves.spring("", replaces: earlier))
}

test "a report that hasn't heard that it's behind changes nothing, whatever is pressed" {
  set_time_limit(120s)
  tab = open_on_lower_replay()
  play_unheard(tab, other => other.click("Step back"))
  saved = all_saved(tab)
  tab.click(each(keep, "Replay this spring", "On to next spring", "Step back"))
  expect is_behind(tab) and all_saved(tab) == saved
}

table Press  | target: Str             | is_play: Bool {
  next_day   | "Next day"              | true
  step_back  | "Step back"             | true
  order      | "Move to Juniper Bank"  | true
  keep_lower | "Keep this one instead" | true
  replay     | "Replay this spring"    | false
  go_on      | "On to next spring"     | false
}

test "whatever three tabs do, just those that have missed some play are behind, and they save nothing" {
  set_time_limit(4m)
  var rng = random.new(each(0..8))

  // They begin on the report of a lower replay, where every kind of press is close at hand.
  reloaded = open_on_lower_replay()
  tabs = List.filled_by(3, _ => open_tab("/"))
  var has_missed = [false; 3]

  for turn in 0..20 {
    i = rng.below(3)
    (tab, before, was_behind) = (tabs[i], all_saved(reloaded), has_missed[i])
    presses = Press.all.filter(it => tab.is_visible(it.target) and tab.is_enabled(it.target))
    if was_behind and rng.below(2) == 0 {
      if rng.below(3) == 0 { tab.reload() } else { take_up(tab) }
      has_missed[i] = false
      expect all_saved(tab) == before and progress(tab) == progress(reloaded)
    } else if turn > 14 and rng.below(4) == 0 and (was_behind or tab.is_visible("Start over")) {
      start_over(tab)
      for other in 0..3 { has_missed[other] = other != i }
      reloaded.reload()
      expect morning(reloaded) == "1 April of Year 1" and springs(reloaded) == []
    } else {
      press = presses[rng.below(presses.size)]
      tab.click(press.target)
      reloaded.reload()
      if was_behind {
        expect all_saved(tab) == before

        // Going on to the year that's saved takes it up.
        if press == :go_on and morning(tab) == morning(reloaded) { has_missed[i] = false }
      } else {
        expect progress(reloaded) == progress(tab)
        if press.is_play {
          for other in 0..3 { has_missed[other] = other != i }
        }
      }
    }

    expect tabs.map(one => is_behind(one)) == has_missed and notices(reloaded) == []
  }
}
