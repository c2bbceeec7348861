// Steps that the page tests share.
import test_tabs { BrowserTab, css, open_tab, wait }

import ./rules/route { Camp }
import ./words

pub fn pass_days(tab: BrowserTab, days: Int) {
  for _ in 0..days { tab.click("Next day") }
}

// Plays on to the morning of `until`, and presses Move on each of these mornings on the way.
pub fn play(tab: BrowserTab, moves: Str, until: Str = "30 July") {
  dates = List.filled_by(121, day => words.date(day))
  (from, to) = (dates.find(tab.texts(css(".date"))[0]), dates.find(until))
  for date in dates[(from else panic("there's no date"))..(to else panic("there's no {until}"))] {
    if moves.split_text(", ").list().has(date) { tab.press("m") }
    tab.press("n")
  }
}

pub fn finish_season(tab: BrowserTab) {
  tab.set_frame_rate(4)
  tab.click("Play")
  wait(4m)
}

pub fn morning(tab: BrowserTab) -> Text {
  "{tab.texts(css(".date"))[0]} of {tab.texts(css(".year"))[0].cut_text(" ·").0}"
}

// What a player would lose if it were saved over.
pub fn progress(tab: BrowserTab) -> List<Text> {
  tab.texts(css(".date, .year, .orders button, .score b, .choice p, .past-springs .scored"))
}

pub fn is_behind(tab: BrowserTab) -> Bool { tab.count(css(".fallen-behind")) == 1 }

pub fn take_up(tab: BrowserTab) { tab.click(css(".fallen-behind button")) }

pub fn start_over(tab: BrowserTab) {
  tab.click("Start over")
  tab.click("Forget my springs")
}

pub fn all_saved(tab: BrowserTab) -> List<(Text, Text?)> {
  tab.stored_keys(:local).map(key => (copy key, tab.stored(:local, key)))
}

pub fn springs(tab: BrowserTab) -> List<Text> { tab.texts(css(".past-springs .scored")) }

// Each year's flags and the total, as they're listed, and how many hang on the summit.
pub fn flags_shown(tab: BrowserTab) -> (List<Text>, Int) {
  (tab.texts(css(".past-springs .won, .past-springs .total")), tab.count(css(".prayer-flag")))
}

pub fn goal(tab: BrowserTab) -> Text { tab.texts(css(".goal span")).join(" ") }

// The reckoning's verdict, its two totals, and any notes.
pub fn reckoning(tab: BrowserTab) -> List<Text> {
  tab.texts(css(".reckoning h2, .reckoning .count b, .reckoning .note"))
}

// Each one's text, without the × that dismisses it.
pub fn notices(tab: BrowserTab) -> List<Text> {
  tab.texts(css(".toast")).map(text => text.replace(" ×", ""))
}

pub fn status(tab: BrowserTab) -> Text { tab.texts(css(".orders p")).join("") }

// In the first year, this reaches Juniper Bank on 6 April, the day before Willow Ford floods.
pub fn hurry_to_juniper(tab: BrowserTab) {
  pass_days(tab, 3)
  tab.click("Move to Juniper Bank")
  pass_days(tab, 2)
}

// Opens the page on a later spring, with these vigors from the valley up.
pub fn open_year(year: Int, vigors: [Int] = [100, 100, 100, 100, 100, 100, 100]) -> BrowserTab {
  outcome = `{"score":70,"rival_score":81,"vigors":[` + vigors.map(n => "{n}").join(",") + "]}"
  tab = open_tab("/")
  tab.store(:local, "springs", `{"years":[` + List.filled(year - 1, outcome).join(",") + "]}")
  tab.reload()
  tab
}

// Opens the page after years that raised this many strong calves, and left every meadow whole.
pub fn open_after(strong_calves: [Int]) -> BrowserTab {
  years = strong_calves.map(count => {
    "\{\"score\":70,\"rival_score\":81,\"strong_calves\":{count},\"vigors\":[100{",100".repeat(6)}]}"
  })

  tab = open_tab("/")
  tab.store(:local, "springs", `{"years":[` + years.join(",") + "]}")
  tab.reload()
  tab
}

// In the first two years, nothing stops a herd that leaves at once. It reaches Marmot Flat on
// 6 April, and Raven Corrie on the 8th.
pub fn race_to(tab: BrowserTab, camp: Camp) {
  for days in [2, 1, 2, 1, 1][..Int(camp)] {
    tab.click(css(".orders button"))
    pass_days(tab, days)
  }
}
