import test_tabs { BrowserTab, css, open_tab }

import ../testing/playing { play }
import ../testing/reading { meal }

with test_tabs

fn strengths(tab: BrowserTab) -> List<Text> { tab.texts(css(".strength")) }

test "the page follows each calf from its birthday to the report, and says what today's meal will give" {
  set_time_limit(120s)
  tab = open_tab("/")
  play(tab, "", until: "9 April")
  expect strengths(tab) == []
  play(tab, "", until: "10 April")
  expect (strengths(tab), meal(tab)) == (["0/75 growing needs 75 a day"], "Today's meal gives 88.")
  play(tab, "13 April", until: "15 April")
  expect strengths(tab) == ["8/75 growing needs 80 a day"]

  play(tab, "", until: "8 May")
  expect meal(tab) == "Today's meal gives 49."
  tab.click("Move to Birch Hollow")
  expect meal(tab) == "Today's meal gives 24."
  expect strengths(tab) == ["71/75 growing needs 52 a day", "14/75 growing needs 80 a day"]
  play(tab, "", until: "10 May")
  expect strengths(tab)[0] == "73/75 small"
  play(tab, "", until: "14 May")
  expect meal(tab) == "Today's meal gives 0."
  expect strengths(tab)[1] == "18/75 growing needs 100 a day"
  play(tab, "", until: "15 May")
  expect strengths(tab) == ["73/75 small", "18/75 small"]
  screen = tab.screen()
  tab.reload()
  expect tab.screen() == screen

  play(tab, "")
  expect tab.texts(css(".score b"))[0] == "47%"
  expect tab.texts(css(".raised li"))
    == ["Dawa 73/75 small", "Pema 48/75 small", "Nyima 35/75 small", "Tashi 26/75 small"]
  expect tab.texts(css(".raised p")) == [
    "This spring wins 0 flags. You have 0 in this six.",
    "When she was young, Grandmother had 1 by now. Her record is 22.",
  ]
}
