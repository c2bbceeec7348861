// A tab whose save found no room falls behind like any other.
import test_tabs { BrowserTab, open_tab }

import ./testing/playing { pass_days, play, take_up }
import ./testing/reading { all_saved, is_behind, morning, notices, progress, springs }
import ./testing/saves { open_with }

with test_tabs

fn in_year_2_with_nothing_saved() -> BrowserTab {
  tab = open_tab("/")
  tab.set_storage_full(true)
  play(tab, "1 April")
  tab.click("On to next spring")
  tab.set_storage_full(false)
  tab
}

test "a tab that failed to save doesn't save over another tab's spring" {
  set_time_limit(120s)
  tab = in_year_2_with_nothing_saved()
  other = open_tab("/")
  play(other, "")
  other.click("On to next spring")
  play(other, "", until: "21 May")
  other.close()
  pass_days(tab, 1)
  expect is_behind(tab)

  if each(false, true) {
    take_up(tab)
  } else {
    tab.reload()
    expect notices(tab) == []
  }

  expect morning(tab) == "21 May of Year 2" and springs(tab) == ["Year 1: 25%"]
  pass_days(tab, 1)
  expect notices(tab) == []
  tab.reload()
  expect morning(tab) == "22 May of Year 2" and springs(tab) == ["Year 1: 25%"]
}

test "if no other tab has played, it saves once there's room" {
  set_time_limit(120s)
  tab = in_year_2_with_nothing_saved()
  pass_days(tab, 1)
  tab.reload()
  expect morning(tab) == "2 April of Year 2" and springs(tab) == ["Year 1: 31%"]
  expect notices(tab) == []
}

// From 29 July, these change the spring, finish the year, go on to the next, and forget them all.
const ways_to_play: List<Text> = [
  "Step back",
  "Step back, Move to Birch Hollow, Next day, Next day",
  "Next day, On to next spring, Next day",
  "Start over, Forget my springs",
]

fn click_all(tab: BrowserTab, buttons: Str) {
  for button in buttons.split_text(", ") { tab.click(button) }
}

fn play_on(tab: BrowserTab) {
  tab.press(if tab.is_enabled("Next day") { "n" } else { "b" })
}

test "whatever failed to be saved, the tab is behind just if another has played since" {
  set_time_limit(4m)
  tab = open_with(spring: saves.spring("1 April", until: "29 July"))
  tab.set_storage_full(true)
  click_all(tab, ways_to_play[each(0..4)])
  tab.set_storage_full(false)
  other = open_tab("/")
  if ways_to_play.get(each(0..=4)) is some(buttons) {
    click_all(other, buttons)
    saved = all_saved(tab)
    expect is_behind(tab)
    play_on(tab)
    take_up(tab)
    expect all_saved(tab) == saved and progress(tab) == progress(other) and not is_behind(other)
  }

  play_on(tab)
  expect not is_behind(tab) and is_behind(other)
  other.reload()
  expect progress(other) == progress(tab) and notices(other) == []
}
