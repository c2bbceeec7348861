import test_tabs { BrowserTab, css, open_tab }

import ./playing { finish_season, springs }

with test_tabs

// Scores 31% by wearing out Juniper Bank, and starts a replay.
fn replaying_31() -> BrowserTab {
  tab = open_tab("/")
  tab.click("Move to Juniper Bank")
  finish_season(tab)
  tab.click("Replay this spring")
  tab
}

fn vigors_shown(tab: BrowserTab) -> (Text, Text) {
  (tab.texts(css(".here dd"))[2], tab.texts(css(".next dd"))[2])
}

test "after a lower replay, the earlier result stands, with the meadows that it left" {
  set_time_limit(120s)
  tab = replaying_31()
  finish_season(tab)
  expect tab.texts(css(".score b")) == ["25%", "82%"]
  expect springs(tab) == ["Year 1: 31%"]
  tab.click("On to next spring")
  expect tab.texts(css(".year")) == ["Year 2 · A late, snowy spring"]
  expect vigors_shown(tab) == ("100%", "40%")
}
