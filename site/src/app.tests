import test_tabs { css, open_tab, wait }

with test_tabs

test "the days pass only while the season is playing" {
  tab = open_tab("/")
  wait(5s)
  expect tab.texts(css(".date")) == ["1 April"]
  tab.click("Play")
  wait(5s)
  expect tab.texts(css(".date")) == ["4 April"]
  tab.click("Pause")
  wait(5s)
  tab.click("Next day")
  expect tab.texts(css(".date")) == ["5 April"]
}
