import test_tabs { BrowserTab, css, open_blank_tab }

import ./playing { springs }

with test_tabs

fn year_text(score: Int, vigor_at_home: Int = 100) -> Text {
  "\{\"score\":{score},\"rival_score\":81,\"vigors\":[{vigor_at_home},100,100,100,100,100,100]}"
}

fn save_of(years: [Text]) -> Text { `{"years":[` + years.join(",") + "]}" }

fn open_with(save: Str) -> BrowserTab {
  tab = open_blank_tab()
  tab.store(:local, "springs", save)
  tab.visit("/")
  tab
}

fn notices(tab: BrowserTab) -> List<Text> { tab.texts(css(".toast")) }

test "a score of 101 in the third year of four leaves the first two" {
  tab = open_with(save_of([year_text(70), year_text(75, 70), year_text(101), year_text(80)]))
  expect tab.texts(css(".date, .year")) == ["1 April", "Year 3 · An early, warm spring"]
  expect springs(tab) == ["Year 1: 70%", "Year 2: 75%"]
  expect tab.texts(css(".here dd"))[2] == "70%"
  expect notices(tab) == ["Your springs from year 3 on couldn't be read."]
}
