// Start over forgets every spring, once the player has said yes.
import test_tabs { css, open_tab, wait }

import ./testing/playing { start_over }
import ./testing/reading { today }
import ./testing/saves { open_old_save_in }

with test_tabs

test "starting over asks first" {
  tab = open_old_save_in(2, vigors: [55, 100, 100, 100, 100, 100, 100])
  tab.click("Start over")
  tab.press("escape")
  expect tab.texts(css(".here dd"))[2] == "55%"
  start_over(tab)
  expect tab.texts(css(".here dd"))[2] == "100%" and not tab.is_visible("Start over")
}

test "asking pauses the clock, and saying no leaves it paused" {
  tab = open_tab("/")
  tab.click("Begin the season")
  wait(3500ms)
  tab.click("Start over")
  wait(10s)
  tab.press("escape")
  for _ in 0..2 {
    wait(5s)
    expect today(tab) == "3 April" and tab.is_visible("Paused")
    tab.reload()
  }
}

test "the first spring can be started over as soon as it has begun" {
  tab = open_tab("/")
  expect not tab.is_visible("Start over")
  (button, presses) = each(("Next day", 3), ("Begin the season", 1), ("Move to Juniper Bank", 1))
  for _ in 0..presses { tab.click(button) }
  start_over(tab)
  for _ in 0..2 {
    wait(5s)
    expect tab.texts(css(".calendar p")) == ["1 April", "Year 1 · A gentle spring"]
    expect tab.is_visible("Begin the season") and tab.is_visible("Move to Juniper Bank")
    expect not tab.is_visible("Start over")
    tab.reload()
  }
}
