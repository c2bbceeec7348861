// A tab whose save found no room falls behind like any other.
import test_tabs { BrowserTab, open_tab }

import ./playing { is_behind, morning, notices, pass_days, play, springs, take_up }

with test_tabs

fn in_year_2_with_nothing_saved() -> BrowserTab {
  tab = open_tab("/")
  tab.set_storage_full(true)
  play(tab, "1 April")
  tab.click("On to next spring")
  tab.set_storage_full(false)
  tab
}

test "a tab that failed to save doesn't save over another tab's spring" {
  set_time_limit(120s)
  tab = in_year_2_with_nothing_saved()
  other = open_tab("/")
  play(other, "")
  other.click("On to next spring")
  play(other, "", until: "21 May")
  other.close()
  pass_days(tab, 1)
  expect is_behind(tab)

  if each(false, true) {
    take_up(tab)
  } else {
    tab.reload()
    expect notices(tab) == []
  }

  expect morning(tab) == "21 May of Year 2" and springs(tab) == ["Year 1: 25%"]
  pass_days(tab, 1)
  expect notices(tab) == []
  tab.reload()
  expect morning(tab) == "22 May of Year 2" and springs(tab) == ["Year 1: 25%"]
}

test "if no other tab has played, it saves once there's room" {
  set_time_limit(120s)
  tab = in_year_2_with_nothing_saved()
  pass_days(tab, 1)
  tab.reload()
  expect morning(tab) == "2 April of Year 2" and springs(tab) == ["Year 1: 31%"]
  expect notices(tab) == []
}
