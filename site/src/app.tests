// The clock, the orders, the welcome and the keys.
import test_tabs { BrowserTab, css, open_tab, wait }

import ./testing/playing { hurry_to_juniper, pass_days }
import ./testing/reading { is_behind, status, today }
import ./testing/saves { open_with }

with test_tabs

test "the days pass only while the season is playing" {
  tab = open_tab("/")
  wait(5s)
  expect today(tab) == "1 April"
  tab.click("Play")
  wait(5s)
  expect today(tab) == "4 April"
  expect not tab.is_visible("Paused")
  tab.click("Pause")
  expect tab.is_visible("Paused")
  wait(5s)
  tab.click("Next day")
  expect today(tab) == "5 April"
}

test "no time passes in a hidden tab, which goes on when it's shown" {
  tab = open_tab("/")
  tab.click("Begin the season")
  wait(3500ms)
  expect today(tab) == "3 April"
  tab.hide()
  wait(1m)
  tab.show()
  expect today(tab) == "3 April" and not tab.is_visible("Paused") and not is_behind(tab)
  wait(1500ms)
  expect today(tab) == "4 April"
}

test "a fast season runs three times as quickly" {
  tab = open_tab("/")
  tab.click("Fast")
  tab.click("Play")
  wait(3300ms)
  expect today(tab) == "7 April"
}

test "Fast lasts into the next spring, but not through a reload" {
  tab = open_with(spring: saves.spring("", until: "29 July"))
  for button in ["Fast", "Next day", "On to next spring"] { tab.click(button) }
  expect tab.attribute("Fast", "aria-pressed") == "true"
  tab.click("Begin the season")
  wait(3300ms)
  expect today(tab) == "7 April"
  tab.reload()
  expect tab.attribute("Fast", "aria-pressed") == "false"
  tab.click("Play")
  wait(3300ms)
  expect today(tab) == "9 April"
}

test "pressing again on the trail doesn't move the herd twice" {
  tab = open_tab("/")
  tab.double_click(css(".orders button"))
  expect status(tab) == "On the trail, arriving on 3 April."
  pass_days(tab, 4)
  expect status(tab) == "You've outrun the thaw. There's nothing to eat yet."
  expect tab.is_visible("Move to Birch Hollow")
}

test "the herd waits for a calf to be born and find its legs, and then leaves with it" {
  tab = open_tab("/")
  pass_days(tab, 8)
  tab.click("Move to Juniper Bank")
  expect status(tab) == "Waiting for the calves, who can go on 13 April."
  expect (tab.count(css(".yak")), tab.count(css(".yak.calf"))) == (10, 0)
  pass_days(tab, 4)
  expect status(tab) == "On the trail, arriving on 15 April."
  expect (tab.count(css(".yak")), tab.count(css(".yak.calf"))) == (11, 1)
}

// The river crosses the trail at x = 560, and Juniper Bank ends at x = 445.
fn leader_x(tab: BrowserTab) -> F64 {
  wait(2s)
  transform = tab.attribute(css(".yak.leader"), "transform") else panic("the yak has no place")
  transform.replace("translate(", "").cut(' ').0.to_float() else panic("that isn't a translation")
}

test "the herd stands on the bank of a flooded ford, and crosses when it falls" {
  tab = open_tab("/")
  hurry_to_juniper(tab)
  pass_days(tab, 1)
  tab.click("Move to Birch Hollow")
  pass_days(tab, 1)
  expect status(tab) == "Waiting on half rations for the river to fall."
  expect tab.count(css(".ford-marker.unsafe")) == 1
  expect 445.0 < leader_x(tab) < 540.0
  pass_days(tab, 1)
  expect status(tab) == "On the trail, arriving on 10 April."
  expect tab.count(css(".ford-marker.unsafe")) == 0
  expect 445.0 < leader_x(tab) < 540.0
  pass_days(tab, 1)
  expect leader_x(tab) > 600.0
}

test "a herd that's called back from the ford stays in camp when the river falls" {
  tab = open_tab("/")
  hurry_to_juniper(tab)
  pass_days(tab, 1)
  tab.click("Move to Birch Hollow")
  tab.click("Go back to camp")
  pass_days(tab, 4)
  expect tab.is_visible("Move to Birch Hollow") and leader_x(tab) < 445.0
}

test "the welcome starts the season, and the help pauses it" {
  tab = open_tab("/")
  tab.click("Begin the season")
  wait(2s)
  tab.click("Help")
  tab.press("m")
  wait(10s)
  tab.click("Back to the herd")
  expect today(tab) == "2 April" and tab.is_visible("Move to Juniper Bank")
  expect not tab.is_visible("Begin the season")
}

test "the welcome doesn't come back for a move that's made on the first day" {
  tab = open_tab("/")
  tab.click("Begin the season")
  wait(500ms)
  tab.click("Pause")
  tab.click("Move to Juniper Bank")
  expect not tab.is_visible("Begin the season")
  expect tab.is_visible("Paused") and tab.is_focused(css(".orders button"))
}

test "whatever is pressed, the welcome stays until the clock is started, and then stays away" {
  set_time_limit(120s)
  tab = open_tab("/")
  var is_started = false
  for _ in 0..3 {
    key = each("p", "m", "n")
    tab.press(key)
    wait(200ms)
    is_started = is_started or key != "m"
    expect tab.is_visible("Begin the season") == not is_started
  }
}

test "the keys move the herd and the clock" {
  tab = open_tab("/")
  tab.press("n")
  tab.press("m")
  expect status(tab) == "On the trail, arriving on 4 April."
  tab.press("f")
  tab.press("p")
  wait(2200ms)
  expect today(tab) == "4 April"
}

test "a key that's held down steps the days, but moves the herd only once" {
  tab = open_tab("/")
  tab.key_down("m")
  tab.key_down("n")
  tab.key_repeat("n")
  tab.key_repeat("m")
  expect today(tab) == "3 April" and tab.is_visible("Move to Birch Hollow")
}

test "a key that's held down on the Move button gives one order, and the next press another" {
  key = each("enter", "space", "m")
  tab = open_tab("/")

  // Dawa is about to be born, so a second order would call off the first.
  pass_days(tab, 8)
  tab.focus("Move to Juniper Bank")
  tab.key_down(key)
  for _ in 0..each(1, 2) { tab.key_repeat(key) }
  tab.key_up(key)
  expect tab.texts(css(".orders button")) == ["Call off the move"]
  tab.press(key)
  expect tab.texts(css(".orders button")) == ["Move to Juniper Bank"]
}

test "random presses never break the page" {
  set_time_limit(120s)
  open_tab("/").run_random_steps(60)
}
