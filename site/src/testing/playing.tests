// Steps that the page tests share.
import test_tabs { BrowserTab, css, wait }

import ../rules/route { Camp }
import ../words

// In year 6, on whole meadows, these moves raise four strong calves and wear no meadow.
pub const sparing_sixth = "19 April, 17 May, 27 May, 23 June, 6 July, 20 July"

pub fn pass_days(tab: BrowserTab, days: Int) {
  for _ in 0..days { tab.click("Next day") }
}

// The report comes on the morning of 30 July.
pub fn day_of(date: Str) -> Int {
  List.filled_by(121, day => words.date(day)).find(date) else panic("there's no {date}")
}

// Whether this day is in a list such as "13 April, 8 May".
pub fn is_among(day: Int, dates: Str) -> Bool { dates.split_text(", ").list().has(words.date(day)) }

// Plays on to the morning of `until`, and presses Move on each of these mornings on the way.
pub fn play(tab: BrowserTab, moves: Str, until: Str = "30 July") {
  for day in day_of(tab.texts(css(".date"))[0])..day_of(until) {
    if is_among(day, moves) { tab.press("m") }
    tab.press("n")
  }
}

pub fn finish_season(tab: BrowserTab) {
  tab.set_frame_rate(4)
  tab.click("Play")
  wait(4m)
}

pub fn morning(tab: BrowserTab) -> Text {
  "{tab.texts(css(".date"))[0]} of {tab.texts(css(".year"))[0].cut_text(" ·").0}"
}

// What a player would lose if it were saved over.
pub fn progress(tab: BrowserTab) -> List<Text> {
  tab.texts(css(".date, .year, .orders button, .score b, .choice p, .past-springs .scored"))
}

pub fn is_behind(tab: BrowserTab) -> Bool { tab.count(css(".fallen-behind")) == 1 }

pub fn take_up(tab: BrowserTab) { tab.click(css(".fallen-behind button")) }

pub fn start_over(tab: BrowserTab) {
  tab.click("Start over")
  tab.click("Forget my springs")
}

pub fn all_saved(tab: BrowserTab) -> List<(Text, Text?)> {
  tab.stored_keys(:local).map(key => (copy key, tab.stored(:local, key)))
}

pub fn springs(tab: BrowserTab) -> List<Text> { tab.texts(css(".past-springs .scored")) }

// Each year's flags and the total, as they're listed, and how many hang on the summit.
pub fn flags_shown(tab: BrowserTab) -> (List<Text>, Int) {
  (tab.texts(css(".past-springs .won, .past-springs .total")), tab.count(css(".prayer-flag")))
}

pub fn goal(tab: BrowserTab) -> Text { tab.texts(css(".goal span")).join(" ") }

// The reckoning's verdict, its two totals, and any notes.
pub fn reckoning(tab: BrowserTab) -> List<Text> {
  tab.texts(css(".reckoning h2, .reckoning .count b, .reckoning .note"))
}

// Each one's text, without the × that dismisses it.
pub fn notices(tab: BrowserTab) -> List<Text> {
  tab.texts(css(".toast")).map(text => text.replace(" ×", ""))
}

pub fn status(tab: BrowserTab) -> Text { tab.texts(css(".orders p")).join("") }

// In the first year, this reaches Juniper Bank on 6 April, the day before Willow Ford floods.
pub fn hurry_to_juniper(tab: BrowserTab) {
  pass_days(tab, 3)
  tab.click("Move to Juniper Bank")
  pass_days(tab, 2)
}

// In the first two years, nothing stops a herd that leaves at once. It reaches Marmot Flat on
// 6 April, and Raven Corrie on the 8th.
pub fn race_to(tab: BrowserTab, camp: Camp) {
  for days in [2, 1, 2, 1, 1][..Int(camp)] {
    tab.click(css(".orders button"))
    pass_days(tab, days)
  }
}
