// Saves as the page wrote them before there were flags.
import test_tabs { css }

import ../testing/playing { for_82_and_four, keep, play }
import ../testing/reading { flags_shown, is_behind, notices, springs, today }
import ../testing/saves { open_with }

with test_tabs

// In the first year, a move on the first morning scores 31%, and no move 25%.
const scored_31 =
  saves.old_year(score: 31, rival_score: 82, vigors: [100, 40, 100, 100, 100, 100, 100])

const first_year = saves.years([scored_31])

test "an old save opens on its report, with no notice, and is left as it is" {
  tab = open_with(years: first_year, spring: saves.spring("1 April"))
  expect notices(tab) == [] and not is_behind(tab) and tab.count(css(".choice")) == 0
  expect tab.texts(css(".score b")) == ["31%", "82%"] and tab.is_visible("Vigor next year")
  expect flags_shown(tab) == (["not counted", "Years 1 to 6: 0 flags in all"], 0)
  expect tab.texts(css(".raised p"))[0]
    == "This spring was finished before there were flags, so it's not counted. You have 0 in this six."
  expect tab.stored(:local, "springs") == first_year
}

test "an old save's lower replay still offers its choice" {
  replay = saves.spring("", replaces: scored_31, starts_clock: true)
  tab = open_with(years: first_year, spring: replay)
  expect notices(tab) == [] and tab.texts(css(".score b")) == ["25%", "82%"]
  tab.click(keep)
  expect springs(tab) == ["Year 1: 25%"]
}

test "an old save's spring in progress goes on, and is counted, even if it's a replay" {
  set_time_limit(120s)
  (years, replaces) = each<(Text, Text?)>((saves.years([]), none), (first_year, scored_31))
  spring = saves.spring("", until: "15 April", replaces: replaces, starts_clock: true)
  tab = open_with(years: years, spring: spring)
  expect notices(tab) == [] and today(tab) == "15 April"
  play(tab, for_82_and_four)
  expect flags_shown(tab) == (["4 flags", "Years 1 to 6: 4 flags in all"], 4)
}

test "an old save's spring in progress can be stepped back to its first morning" {
  tab = open_with(years: saves.years([]), spring: saves.spring("1 April", until: "4 April"))
  for _ in 0..3 { tab.click("Step back") }
  expect tab.texts(css(".date, .orders button")) == ["1 April", "Move to Juniper Bank"]
  expect tab.is_disabled("Step back") and not tab.is_visible("Begin the season")
}

test "an old save's report can be stepped back from, and its year counts once it's kept again" {
  tab = open_with(years: first_year, spring: saves.spring("1 April"))
  tab.click("Step back")
  tab.reload()
  expect today(tab) == "29 July" and notices(tab) == []
  expect tab.stored(:local, "springs") == first_year
  tab.click("Next day")
  expect flags_shown(tab) == (["1 flag", "Years 1 to 6: 1 flag in all"], 1)
}
