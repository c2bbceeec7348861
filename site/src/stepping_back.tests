import test_tabs { BrowserTab, css, open_tab, wait }

import ./playing { flags_shown, pass_days, play, status }

with test_tabs

fn step_back(tab: BrowserTab, presses: Int = 1) {
  for _ in 0..presses { tab.click("Step back") }
}

fn date(tab: BrowserTab) -> Text { tab.texts(css(".date"))[0] }

// The date, the herd's camp, and the order that's on offer.
fn morning(tab: BrowserTab) -> Text { tab.texts(css(".date, .orders button, .here h2")).join(", ") }

fn mouthfuls(tab: BrowserTab) -> Text { tab.texts(css(".here dd"))[1] }

fn meal(tab: BrowserTab) -> Text { tab.texts(css(".meal"))[0] }

fn calf(tab: BrowserTab, n: Int) -> Text {
  tab.texts(css(".calves li:nth-child({n}) :is(b, .strength)")).join(" ")
}

test "the first step back takes back this morning's order, and the next goes back a day" {
  tab = open_tab("/")
  play(tab, "", until: "6 April")
  tab.click("Move to Juniper Bank")
  expect status(tab) == "On the trail, arriving on 8 April."
  step_back(tab)
  expect (date(tab), status(tab), mouthfuls(tab))
    == ("6 April", "The herd is grazing at Home Fields.", "8,000")
  step_back(tab)
  expect (date(tab), mouthfuls(tab)) == ("5 April", "7,700")
}

test "a herd that was already walking still is, until the morning of its order" {
  tab = open_tab("/")
  play(tab, "13 April", until: "15 April")
  expect morning(tab) == "15 April, Move to Birch Hollow, Juniper Bank"
  step_back(tab)
  expect (date(tab), status(tab), meal(tab))
    == ("14 April", "On the trail, arriving on 15 April.", "Today's meal gives 0.")
  step_back(tab)
  expect (morning(tab), mouthfuls(tab), meal(tab))
    == ("13 April, Move to Juniper Bank, Home Fields", "9,980", "Today's meal gives 79.")
}

test "a herd that was already waiting still is, and a reload changes nothing" {
  tab = open_tab("/")
  play(tab, "13 April, 8 May", until: "10 May")
  step_back(tab)
  expect (date(tab), status(tab)) == ("9 May", "Waiting on half rations for the river to fall.")
  expect (meal(tab), calf(tab, 1))
    == ("Today's meal gives 23.", "Dawa 72/75 growing needs 79 a day")
  step_back(tab)
  expect (morning(tab), meal(tab))
    == ("8 May, Move to Birch Hollow, Juniper Bank", "Today's meal gives 49.")
  screen = tab.screen()
  tab.reload()
  expect tab.screen() == screen
  step_back(tab)
  expect (date(tab), mouthfuls(tab)) == ("7 May", "19,860")
}

test "an order that was called off is taken back like any other" {
  tab = open_tab("/")
  play(tab, "13 April", until: "8 May")
  tab.click("Move to Birch Hollow")
  tab.click("Go back to camp")
  step_back(tab)
  expect morning(tab) == "8 May, Move to Birch Hollow, Juniper Bank"
  step_back(tab)
  expect date(tab) == "7 May"
}

test "a small calf and an overgrazed meadow are both undone" {
  set_time_limit(120s)
  tab = open_tab("/")
  play(tab, "13 April, 24 April, 17 May, 6 June", until: "13 June")
  expect calf(tab, 3) == "Nyima 58/75 small"
  expect (tab.attribute(css(".pasture.poppy .scars"), "d") else "").bytes.count(it => it == 'M')
    == 3
  step_back(tab, presses: 7)
  expect (morning(tab), calf(tab, 3))
    == ("6 June, Move to Poppy Slope, Marmot Flat", "Nyima 51/75 growing needs 59 a day")
  play(tab, "15 June, 2 July, 13 July")
  expect tab.texts(css(".score b"))[0] == "90%"
  expect flags_shown(tab) == (["4 flags", "Years 1 to 6: 4 flags in all"], 4)
  poppy = tab.texts(css("tbody tr:nth-child(3) > *"))
  expect (poppy[0], poppy[2], poppy[3]) == ("Poppy Slope", "0", "100%")
}

test "B pauses the clock, and stops at 1 April without the welcome" {
  tab = open_tab("/")
  opening = tab.screen()
  tab.press("b")
  expect tab.is_disabled("Step back") and tab.screen() == opening and tab.stored_keys(:local) == []
  tab.click("Begin the season")
  wait(3500ms)
  expect date(tab) == "3 April"
  tab.press("b")
  wait(5s)
  expect date(tab) == "2 April" and tab.is_visible("Paused")
  tab.press("b")
  for _ in 0..2 {
    expect date(tab) == "1 April" and tab.is_disabled("Step back")
    expect not tab.is_visible("Begin the season")
    tab.reload()
  }
}

test "an order on 1 April can be taken back, which leaves the welcome as it was" {
  tab = open_tab("/")
  days = each(0, 1)
  tab.click("Move to Juniper Bank")
  pass_days(tab, days)
  step_back(tab)
  for _ in 0..2 {
    expect morning(tab) == "1 April, Move to Juniper Bank, Home Fields"
    expect tab.is_disabled("Step back") and tab.is_visible("Begin the season") == (days == 0)
    tab.reload()
  }
}

test "the morning that's stepped back to has its whole day ahead of it" {
  tab = open_tab("/")
  tab.click("Play")
  wait(4300ms)
  step_back(tab)
  tab.click("Play")
  wait(1300ms)
  expect date(tab) == "2 April"
  wait(400ms)
  expect date(tab) == "3 April"
}

test "holding B repeats, and Help mentions it" {
  tab = open_tab("/")
  pass_days(tab, 5)
  tab.key_down("b")
  for _ in 0..2 { tab.key_repeat("b") }
  tab.key_up("b")
  expect date(tab) == "3 April"
  tab.click("Help")
  expect tab.has_text(css(".guide"), "Step back takes back this morning's orders")
  expect tab.texts(css(".guide kbd")).has("B")
}
