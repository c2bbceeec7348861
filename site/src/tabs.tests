// Several tabs share one spring in progress.
import test_tabs { css, open_tab }

import ./testing/playing {
  finish_season, for_82_and_four, keep, pass_days, play, start_over, take_up,
}
import ./testing/reading { flags_shown, is_behind, morning, notices, springs }
import ./testing/saves { open_old_save_in }

with test_tabs

test "the spring that's kept is that of the first tab to play, until another takes it up" {
  (first, second) = (open_tab("/"), open_tab("/"))
  pass_days(first, 5)
  pass_days(second, 2)
  expect morning(second) == "3 April of Year 1" and morning(open_tab("/")) == "6 April of Year 1"
  take_up(second)
  pass_days(second, 1)
  pass_days(first, 3)
  expect morning(open_tab("/")) == "7 April of Year 1"
}

test "hurrying, asking for help and pressing M at the highest camp put nobody behind" {
  set_time_limit(120s)
  tab = open_tab("/")
  play(tab, "1 April, 3 April, 4 April, 6 April, 7 April, 8 April", until: "1 July")
  other = open_tab("/")
  expect tab.texts(css(".here h2")) == ["Sky Meadow"]
  for key in ["f", "m"] { tab.press(key) }
  tab.click("Help")
  expect not is_behind(other)
}

test "starting over forgets the spring in progress, and a tab that's behind doesn't put it back" {
  first = open_old_save_in(2)
  pass_days(first, each(0, 3))
  second = open_tab("/")
  start_over(first)
  pass_days(second, 1)
  expect is_behind(second)
  third = open_tab("/")
  expect morning(third) == "1 April of Year 1" and springs(third) == [] and notices(third) == []
}

test "starting over forgets a replay of the first year too" {
  set_time_limit(120s)
  replaying = open_tab("/")
  finish_season(replaying)
  replaying.click("Replay this spring")
  pass_days(replaying, 3)
  tab = open_tab("/")
  start_over(tab)
  pass_days(replaying, 1)
  expect is_behind(replaying) and morning(open_tab("/")) == "1 April of Year 1"
}

test "a tab that's behind saves nothing, even if it ends with the same result" {
  set_time_limit(120s)
  (tab, behind) = (open_tab("/"), open_tab("/"))
  finish_season(tab)
  tab.click("On to next spring")
  pass_days(tab, 4)
  finish_season(behind)
  expect morning(open_tab("/")) == "5 April of Year 2"
}

test "a tab that hasn't heard that it's behind still saves nothing" {
  tab = open_old_save_in(2)
  tab.store(:local, "springs", saves.years([]), is_heard: false)
  pass_days(tab, 1)
  expect is_behind(tab) and tab.stored(:local, "spring") is none
}

test "leaving an old report doesn't lose the spring that another tab is partway through" {
  set_time_limit(120s)
  left_open = open_tab("/")
  finish_season(left_open)
  tab = open_tab("/")
  tab.click("On to next spring")
  pass_days(tab, 9)
  for key in ["m", "p", "n"] { left_open.press(key) }
  (button, opens) =
    each(("On to next spring", "10 April of Year 2"), ("Replay this spring", "1 April of Year 1"))
  left_open.click(button)
  expect morning(left_open) == opens and morning(open_tab("/")) == "10 April of Year 2"
}

test "choosing a lower replay puts a tab that has opened the next year behind, and is what's kept" {
  set_time_limit(120s)
  tab = open_tab("/")
  tab.click("Move to Juniper Bank")
  finish_season(tab)
  tab.click("Replay this spring")
  finish_season(tab)
  gone_on = open_tab("/")
  gone_on.click("On to next spring")
  tab.click(keep)
  later = open_tab("/")
  expect is_behind(gone_on) and notices(later) == []
  expect later.texts(css(".score b"))[0] == "25%" and springs(later) == ["Year 1: 25%"]
}

test "flags count once, however many tabs win them, and a tab that's behind takes none away" {
  set_time_limit(120s)
  (first, second, behind) = (open_tab("/"), open_tab("/"), open_tab("/"))
  for tab in [first, second] { play(tab, for_82_and_four, until: "29 July") }
  for tab in [first, second] { pass_days(tab, 1) }
  finish_season(behind)
  take_up(second)
  second.click("Replay this spring")
  play(second, for_82_and_four)
  for tab in [first, second, behind, open_tab("/")] {
    expect flags_shown(tab) == (["4 flags", "Years 1 to 6: 4 flags in all"], 4)
  }
}

test "a report that has fallen behind can be stepped back from, but saves nothing" {
  set_time_limit(120s)
  tab = open_tab("/")
  finish_season(tab)
  other = open_tab("/")
  match each("forgets it", "does better", "finishes the next year") {
    "forgets it" => start_over(other)
    "does better" => {
      for button in ["Replay this spring", "Move to Juniper Bank"] { other.click(button) }
      finish_season(other)
    }
    else => {
      other.click("On to next spring")
      finish_season(other)
    }
  }

  saved = (tab.stored(:local, "springs"), tab.stored(:local, "spring"))
  tab.click("Step back")
  expect morning(tab) == "29 July of Year 1" and is_behind(tab)
  pass_days(tab, 1)
  expect (tab.stored(:local, "springs"), tab.stored(:local, "spring")) == saved
}

test "a tab that hasn't heard that it's behind saves nothing when it steps back" {
  tab = open_old_save_in(2)
  pass_days(tab, 2)
  saved = tab.stored(:local, "spring")
  tab.store(:local, "springs", saves.years([]), is_heard: false)
  tab.click("Step back")
  expect is_behind(tab) and tab.stored(:local, "spring") == saved
}

test "when two tabs step back from one report, the first to do so has its new result kept" {
  set_time_limit(120s)
  first = open_tab("/")
  finish_season(first)
  second = open_tab("/")
  for tab in [first, second] { tab.click("Step back") }
  expect not is_behind(first) and is_behind(second)
  for _ in 0..45 { first.press("b") }
  expect morning(open_tab("/")) == "14 June of Year 1"
  play(first, "14 June")
  pass_days(second, 1)
  expect is_behind(second) and not is_behind(first)
  expect springs(second) == ["Year 1: {first.texts(css(".score b"))[0]}"]
}
