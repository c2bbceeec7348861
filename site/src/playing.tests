// Steps that the page tests share.
import test_tabs { BrowserTab, css }

pub fn pass_days(tab: BrowserTab, days: Int) {
  for _ in 0..days { tab.click("Next day") }
}

pub fn status(tab: BrowserTab) -> Text { tab.texts(css(".orders p")).join("") }

// In the first year, this reaches Juniper Bank on 6 April, the day before Willow Ford floods.
pub fn hurry_to_juniper(tab: BrowserTab) {
  pass_days(tab, 3)
  tab.click("Move to Juniper Bank")
  pass_days(tab, 2)
}
