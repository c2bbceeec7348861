// What the page tests read back from a tab.
import test_tabs { BrowserTab, css }

pub fn today(tab: BrowserTab) -> Text { tab.texts(css(".date")).join("") }

// The date and the year, as in "3 April of Year 1".
pub fn morning(tab: BrowserTab) -> Text {
  "{today(tab)} of {tab.texts(css(".year"))[0].cut_text(" ·").0}"
}

pub fn status(tab: BrowserTab) -> Text { tab.texts(css(".orders p")).join("") }

pub fn meal(tab: BrowserTab) -> Text { tab.texts(css(".meal")).join("") }

pub fn springs(tab: BrowserTab) -> List<Text> { tab.texts(css(".past-springs .scored")) }

// Each year's flags and the total, as they're listed, and how many hang on the summit.
pub fn flags_shown(tab: BrowserTab) -> (List<Text>, Int) {
  (tab.texts(css(".past-springs .won, .past-springs .total")), tab.count(css(".prayer-flag")))
}

pub fn goal(tab: BrowserTab) -> Text { tab.texts(css(".goal span")).join(" ") }

// The reckoning's verdict, its two totals, and any notes.
pub fn reckoning(tab: BrowserTab) -> List<Text> {
  tab.texts(css(".reckoning h2, .reckoning .count b, .reckoning .note"))
}

pub fn past_reckonings(tab: BrowserTab) -> List<Text> { tab.texts(css(".past-reckoning")) }

// Each one's text, without the × that dismisses it.
pub fn notices(tab: BrowserTab) -> List<Text> {
  tab.texts(css(".toast")).map(text => text.replace(" ×", ""))
}

const fallen_behind =
  "This tab has fallen behind. Another tab has changed your springs, so this one can't be kept."

pub fn is_behind(tab: BrowserTab) -> Bool {
  alerts = tab.texts(css(".fallen-behind p"))
  expect alerts == [] or alerts == [fallen_behind]
  not alerts.is_empty()
}

// What a player would lose if it were saved over.
pub fn progress(tab: BrowserTab) -> List<Text> {
  tab.texts(css(".date, .year, .orders button, .score b, .choice p, .past-springs .scored"))
}

pub fn all_saved(tab: BrowserTab) -> List<(Text, Text?)> {
  tab.stored_keys(:local).map(key => (copy key, tab.stored(:local, key)))
}
