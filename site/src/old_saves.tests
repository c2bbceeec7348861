// Saves as the page wrote them before there were flags.
import test_tabs { BrowserTab, css, open_blank_tab }

import ./playing { flags_shown, notices, play, springs }

with test_tabs

const scored_31 = `{"score":31,"rival_score":82,"vigors":[100,40,100,100,100,100,100]}`
const first_year = `{"years":[` + scored_31 + "]}"

// The first year, played for this many days. A move on the first morning scores 31%, and none 25%.
fn old_spring(first_step: Str, days: Int, is_replay: Bool = false) -> Text {
  `{"year":1,"vigors":[100,100,100,100,100,100,100],`
    + (if is_replay { "\"replaces\":{scored_31}," } else { "" })
    + "\"steps\":[\"{first_step}\"{`,"next_day"`.repeat(days)}]}"
}

fn open_with(years: Str, spring: Str) -> BrowserTab {
  tab = open_blank_tab()
  tab.store(:local, "springs", years)
  tab.store(:local, "spring", spring)
  tab.visit("/")
  tab
}

test "an old save opens on its report, with no notice, and is left as it is" {
  tab = open_with(first_year, old_spring("move_or_stay", 120))
  expect notices(tab) == [] and tab.count(css(".fallen-behind, .choice")) == 0
  expect tab.texts(css(".score b")) == ["31%", "82%"] and tab.is_visible("Vigor next year")
  expect flags_shown(tab) == (["not counted", "Years 1 to 6: 0 flags in all"], 0)
  expect tab.texts(css(".raised p"))[0]
    == "This spring was finished before there were flags, so it's not counted. You have 0 in this six."
  expect tab.stored(:local, "springs") == first_year
}

test "an old save's lower replay still offers its choice" {
  tab = open_with(first_year, old_spring("start_clock", 120, is_replay: true))
  expect notices(tab) == [] and tab.texts(css(".score b")) == ["25%", "82%"]
  tab.click("Keep this one instead")
  expect springs(tab) == ["Year 1: 25%"]
}

test "an old save's spring in progress goes on, and is counted, even if it's a replay" {
  set_time_limit(120s)
  is_replay = each(false, true)
  years = if is_replay { first_year } else { `{"years":[]}` }
  tab = open_with(years, old_spring("start_clock", 14, is_replay: is_replay))
  expect notices(tab) == [] and tab.texts(css(".date")) == ["15 April"]
  play(tab, "15 April, 21 April, 15 May, 18 June, 28 June, 13 July")
  expect flags_shown(tab) == (["4 flags", "Years 1 to 6: 4 flags in all"], 4)
}

test "an old save's spring in progress can be stepped back to its first morning" {
  tab = open_with(`{"years":[]}`, old_spring("move_or_stay", 3))
  for _ in 0..3 { tab.click("Step back") }
  expect tab.texts(css(".date, .orders button")) == ["1 April", "Move to Juniper Bank"]
  expect tab.is_disabled("Step back") and not tab.is_visible("Begin the season")
}

test "an old save's report can be stepped back from, and its year counts once it's kept again" {
  tab = open_with(first_year, old_spring("move_or_stay", 120))
  tab.click("Step back")
  tab.reload()
  expect tab.texts(css(".date")) == ["29 July"] and notices(tab) == []
  expect tab.stored(:local, "springs") == first_year
  tab.click("Next day")
  expect flags_shown(tab) == (["1 flag", "Years 1 to 6: 1 flag in all"], 1)
}
