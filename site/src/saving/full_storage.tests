// Play goes on while there's no room to save it.
import test_tabs { BrowserTab, css, open_tab }

import ../testing/playing { finish_season, pass_days, play }
import ../testing/reading { is_behind, morning, notices, springs }

with test_tabs

pub fn in_year_2_with_nothing_saved() -> BrowserTab {
  tab = open_tab("/")
  tab.set_storage_full(true)
  play(tab, "1 April")
  tab.click("On to next spring")
  tab.set_storage_full(false)
  tab
}

test "if no other tab has played, it saves once there's room" {
  set_time_limit(120s)
  tab = in_year_2_with_nothing_saved()
  pass_days(tab, 1)
  tab.reload()
  expect morning(tab) == "2 April of Year 2" and springs(tab) == ["Year 1: 31%"]
  expect notices(tab) == []
}

test "the years go on while the storage is full, and are saved once there's room" {
  set_time_limit(120s)
  tab = open_tab("/")
  tab.set_storage_full(true)
  finish_season(tab)
  tab.click("On to next spring")
  expect not is_behind(tab)
  tab.set_storage_full(false)
  finish_season(tab)
  tab.reload()
  expect springs(tab) == ["Year 1: 25%", "Year 2: 12%"]
}

test "a year that found the storage full is saved with the next day's play, once there's room" {
  set_time_limit(120s)
  tab = open_tab("/")
  tab.set_storage_full(true)
  finish_season(tab)
  tab.click("On to next spring")
  pass_days(tab, 2)
  tab.set_storage_full(false)
  pass_days(tab, 1)
  tab.reload()
  expect tab.texts(css(".past-springs .scored, .date")) == ["4 April", "Year 1: 25%"]
}
