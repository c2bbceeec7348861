// What the page tests press, and the plans that several of them follow.
import test_tabs { BrowserTab, css, open_tab, wait }

import ../rules/route { Camp }
import ../words
import ./reading { today }

pub const keep = "Keep this one instead"

// In year 1, these moves score 82% and win four flags.
pub const for_82_and_four = "15 April, 21 April, 15 May, 18 June, 28 June, 13 July"

// In year 6, on whole meadows, these moves raise four strong calves and wear no meadow.
pub const sparing_sixth = "19 April, 17 May, 27 May, 23 June, 6 July, 20 July"

pub fn pass_days(tab: BrowserTab, days: Int) {
  for _ in 0..days { tab.click("Next day") }
}

// The report comes on the morning of 30 July.
pub fn day_of(date: Str) -> Int {
  List.filled_by(121, day => words.date(day)).find(date) else panic("there's no {date}")
}

// Whether this day is in a list such as "13 April, 8 May".
pub fn is_among(day: Int, dates: Str) -> Bool { dates.split_text(", ").list().has(words.date(day)) }

// Plays on to the morning of `until`, and presses Move on each of these mornings on the way.
pub fn play(tab: BrowserTab, moves: Str, until: Str = "30 July") {
  for day in day_of(today(tab))..day_of(until) {
    if is_among(day, moves) { tab.press("m") }
    tab.press("n")
  }
}

pub fn finish_season(tab: BrowserTab) {
  tab.set_frame_rate(4)
  tab.click("Play")
  wait(4m)
}

pub fn take_up(tab: BrowserTab) { tab.click(css(".fallen-behind button")) }

pub fn start_over(tab: BrowserTab) {
  tab.click("Start over")
  tab.click("Forget my springs")
}

// In the first year, this reaches Juniper Bank on 6 April, the day before Willow Ford floods.
pub fn hurry_to_juniper(tab: BrowserTab) {
  pass_days(tab, 3)
  tab.click("Move to Juniper Bank")
  pass_days(tab, 2)
}

// In the first two years, nothing stops a herd that leaves at once. It reaches Marmot Flat on
// 6 April, and Raven Corrie on the 8th.
pub fn race_to(tab: BrowserTab, camp: Camp) {
  for days in [2, 1, 2, 1, 1][..Int(camp)] {
    tab.click(css(".orders button"))
    pass_days(tab, days)
  }
}

// Scores 31% and a flag by wearing out Juniper Bank, and starts a replay.
pub fn replaying_31() -> BrowserTab {
  tab = open_tab("/")
  tab.click("Move to Juniper Bank")
  finish_season(tab)
  tab.click("Replay this spring")
  tab
}
