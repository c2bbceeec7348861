import random
import test_tabs { BrowserTab, css, open_tab, wait }

import ./testing/playing { finish_season, keep, pass_days, play, replaying_31, sparing_sixth }
import ./testing/reading {
  flags_shown, is_behind, meal, notices, reckoning, springs, status, today,
}
import ./testing/saves { open_after }

with test_tabs

fn step_back(tab: BrowserTab, presses: Int = 1) {
  for _ in 0..presses { tab.click("Step back") }
}

// The date, the order that's on offer, and the herd's camp.
fn whereabouts(tab: BrowserTab) -> Text {
  tab.texts(css(".date, .orders button, .here h2")).join(", ")
}

fn mouthfuls(tab: BrowserTab) -> Text { tab.texts(css(".here dd"))[1] }

fn calf(tab: BrowserTab, n: Int) -> Text {
  tab.texts(css(".calves li:nth-child({n}) :is(b, .strength)")).join(" ")
}

test "the first step back takes back this morning's order, and the next goes back a day" {
  tab = open_tab("/")
  play(tab, "", until: "6 April")
  tab.click("Move to Juniper Bank")
  expect status(tab) == "On the trail, arriving on 8 April."
  step_back(tab)
  expect (today(tab), status(tab), mouthfuls(tab))
    == ("6 April", "The herd is grazing at Home Fields.", "8,000")
  step_back(tab)
  expect (today(tab), mouthfuls(tab)) == ("5 April", "7,700")
}

test "a herd that was already walking still is, until the morning of its order" {
  tab = open_tab("/")
  play(tab, "13 April", until: "15 April")
  expect whereabouts(tab) == "15 April, Move to Birch Hollow, Juniper Bank"
  step_back(tab)
  expect (today(tab), status(tab), meal(tab))
    == ("14 April", "On the trail, arriving on 15 April.", "Today's meal gives 0.")
  step_back(tab)
  expect (whereabouts(tab), mouthfuls(tab), meal(tab))
    == ("13 April, Move to Juniper Bank, Home Fields", "9,980", "Today's meal gives 79.")
}

test "a herd that was already waiting still is, and a reload changes nothing" {
  tab = open_tab("/")
  play(tab, "13 April, 8 May", until: "10 May")
  step_back(tab)
  expect (today(tab), status(tab)) == ("9 May", "Waiting on half rations for the river to fall.")
  expect (meal(tab), calf(tab, 1))
    == ("Today's meal gives 23.", "Dawa 72/75 growing needs 79 a day")
  step_back(tab)
  expect (whereabouts(tab), meal(tab))
    == ("8 May, Move to Birch Hollow, Juniper Bank", "Today's meal gives 49.")
  screen = tab.screen()
  tab.reload()
  expect tab.screen() == screen
  step_back(tab)
  expect (today(tab), mouthfuls(tab)) == ("7 May", "19,860")
}

test "an order that was called off is taken back like any other" {
  tab = open_tab("/")
  play(tab, "13 April", until: "8 May")
  tab.click("Move to Birch Hollow")
  tab.click("Go back to camp")
  step_back(tab)
  expect whereabouts(tab) == "8 May, Move to Birch Hollow, Juniper Bank"
  step_back(tab)
  expect today(tab) == "7 May"
}

test "a small calf and an overgrazed meadow are both undone" {
  set_time_limit(120s)
  tab = open_tab("/")
  play(tab, "13 April, 24 April, 17 May, 6 June", until: "13 June")
  expect calf(tab, 3) == "Nyima 58/75 small"
  expect (tab.attribute(css(".pasture.poppy .scars"), "d") else "").bytes.count(it => it == 'M')
    == 3
  step_back(tab, presses: 7)
  expect (whereabouts(tab), calf(tab, 3))
    == ("6 June, Move to Poppy Slope, Marmot Flat", "Nyima 51/75 growing needs 59 a day")
  play(tab, "15 June, 2 July, 13 July")
  expect tab.texts(css(".score b"))[0] == "90%"
  expect flags_shown(tab) == (["4 flags", "Years 1 to 6: 4 flags in all"], 4)
  poppy = tab.texts(css("tbody tr:nth-child(3) > *"))
  expect (poppy[0], poppy[2], poppy[3]) == ("Poppy Slope", "0", "100%")
}

test "B pauses the clock, and stops at 1 April without the welcome" {
  tab = open_tab("/")
  opening = tab.screen()
  tab.press("b")
  expect tab.is_disabled("Step back") and tab.screen() == opening and tab.stored_keys(:local) == []
  tab.click("Begin the season")
  wait(3500ms)
  expect today(tab) == "3 April"
  tab.press("b")
  wait(5s)
  expect today(tab) == "2 April" and tab.is_visible("Paused")
  tab.press("b")
  for _ in 0..2 {
    expect today(tab) == "1 April" and tab.is_disabled("Step back")
    expect not tab.is_visible("Begin the season")
    tab.reload()
  }
}

test "an order on 1 April can be taken back, which leaves the welcome as it was" {
  tab = open_tab("/")
  days = each(0, 1)
  tab.click("Move to Juniper Bank")
  pass_days(tab, days)
  step_back(tab)
  for _ in 0..2 {
    expect whereabouts(tab) == "1 April, Move to Juniper Bank, Home Fields"
    expect tab.is_disabled("Step back") and tab.is_visible("Begin the season") == (days == 0)
    tab.reload()
  }
}

test "the morning that's stepped back to has its whole day ahead of it" {
  tab = open_tab("/")
  tab.click("Play")
  wait(4300ms)
  step_back(tab)
  tab.click("Play")
  wait(1300ms)
  expect today(tab) == "2 April"
  wait(400ms)
  expect today(tab) == "3 April"
}

test "holding B repeats, and Help mentions it" {
  tab = open_tab("/")
  pass_days(tab, 5)
  tab.key_down("b")
  for _ in 0..2 { tab.key_repeat("b") }
  tab.key_up("b")
  expect today(tab) == "3 April"
  tab.click("Help")
  expect tab.has_text(css(".guide"), "Step back takes back this morning's orders")
  expect tab.texts(css(".guide kbd")).has("B")
}

test "the keys still work once the button that had the focus is unavailable" {
  tab = open_tab("/")

  // Measuring puts this in Chromium, whose handling of the focus is the one that matters.
  _ = tab.bounding_box("Step back")
  pass_days(tab, 1)
  step_back(tab)
  tab.press("n")
  expect today(tab) == "2 April"
}

test "from the report it's 29 July, without that morning's order, and the result still stands" {
  set_time_limit(120s)
  tab = open_tab("/")
  play(tab, "1 April, 29 July")
  years = tab.stored(:local, "springs")
  step_back(tab)
  for _ in 0..2 {
    expect whereabouts(tab) == "29 July, Move to Birch Hollow, Juniper Bank"
      and tab.is_visible("Paused")
    expect not is_behind(tab) and tab.count(css(".report, .rival-line")) == 0 and notices(tab) == []
    expect springs(tab) == ["Year 1: 31%"] and tab.stored(:local, "springs") == years
    tab.reload()
  }

  step_back(tab)
  expect today(tab) == "28 July"
  play(tab, "")
  expect not is_behind(tab) and tab.count(css(".choice")) == 0 and springs(tab) == ["Year 1: 31%"]
  expect flags_shown(tab) == (["1 flag", "Years 1 to 6: 1 flag in all"], 1)
}

test "after a step back from the report, a better ending is kept, and a worse one only if chosen" {
  set_time_limit(4m)
  tab = open_tab("/")
  play(tab, "13 April, 24 April, 17 May, 15 June")
  expect springs(tab) == ["Year 1: 79%"]
  step_back(tab, presses: 28)
  play(tab, "2 July, 13 July")
  expect springs(tab) == ["Year 1: 90%"] and tab.count(css(".choice")) == 0

  // The second time round, it steps back from the report of the lower replay.
  for _ in 0..2 {
    step_back(tab, presses: 28)
    tab.reload()
    play(tab, "")
    expect tab.texts(css(".choice p"))[0]
      == "This replay scored 79% with 4 flags, so your earlier 90% with 4 flags stands."
    expect springs(tab) == ["Year 1: 90%"]
  }

  tab.click(keep)
  step_back(tab)
  pass_days(tab, 1)
  expect springs(tab) == ["Year 1: 79%"] and not is_behind(tab) and tab.count(css(".choice")) == 0
}

test "stepping back from a reckoning loses no flag, and finishing again wins none twice" {
  set_time_limit(120s)
  tab = open_after([1, 4, 4, 4, 2])
  play(tab, sparing_sixth)
  report = tab.screen()
  tab.press("b")
  expect reckoning(tab) == [] and tab.count(css(".wind-horses")) == 0 and flags_shown(tab).1 == 26
  tab.press("n")
  expect tab.screen() == report and reckoning(tab) == ["You beat Grandmother's record!", "26", "22"]
}

test "a replay steps back to 1 April, and is still a replay" {
  set_time_limit(120s)
  tab = replaying_31()
  expect tab.is_disabled("Step back")
  play(tab, "2 April", until: "4 April")
  step_back(tab, presses: 3)
  tab.reload()
  expect today(tab) == "1 April" and tab.is_disabled("Step back")
  finish_season(tab)
  expect tab.texts(css(".choice p"))[0]
    == "This replay scored 25% with 0 flags, so your earlier 31% with 1 flag stands."
}

// All that the page says and draws about the spring, once the herd has caught up.
fn everything(tab: BrowserTab) -> List<Text?> {
  wait(2s)
  [
    tab.screen(),
    tab.attribute(css(".herd-line"), "points"),
    tab.attribute(css(".herd-meals"), "d"),
    tab.attribute(css(".yak.leader"), "transform"),
    tab.attribute(css(".pasture.juniper .scars"), "d"),
  ]
}

test "orders that were taken back leave no trace on the page" {
  set_time_limit(4m)
  var rng = random.new(each(0..2))
  (tab, steady) = (open_tab("/"), open_tab("/", browser: "other"))
  for one in [tab, steady] { one.set_frame_rate(4) }
  for _ in 0..6 {
    (is_moving, days) = (rng.below(3) > 0, rng.between(1, 9))
    for one in [tab, steady] {
      if is_moving { one.press("m") }
      pass_days(one, days)
    }

    detour = rng.between(1, 4)
    for _ in 0..detour {
      for _ in 0..rng.below(3) { tab.press("m") }
      tab.press("n")
    }

    step_back(tab, presses: detour)
    expect everything(tab) == everything(steady)
  }
}
