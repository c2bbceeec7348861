// A spring's report, and what it leaves for the next year.
import test_tabs { BrowserTab, css, open_tab }

import ./chart/lines { herd_line }
import ./rules/grandmother
import ./testing/playing { finish_season }
import ./testing/reading { springs }
import ./testing/saves { open_with }

with test_tabs

fn after_a_year_at_home() -> BrowserTab {
  tab = open_tab("/")
  finish_season(tab)
  tab
}

// Adds up the heights of the bars in one of the chart's paths.
fn bar_total(tab: BrowserTab, selector: Str) -> Int {
  path = tab.attribute(css(selector), "d") else panic("there are no bars")
  path.split('V').list().filter_map(bar => bar.strip_suffix("h1")?.to_int()).sum(top => 100 - top)
}

test "the report counts the damage, and the meadow grows less the next year, even after a reload" {
  set_time_limit(120s)
  tab = after_a_year_at_home()

  // The nourishment, the mouthfuls and the overgrazed days were worked out apart from this code.
  expect bar_total(tab, ".herd-meals") == 2720
  expect 100 * 2720 / bar_total(tab, ".best-meals") == 25
  expect tab.texts(css(".score b")) == ["25%", "82%"]
  expect tab.texts(css("tbody tr:last-child > *")) == ["Home Fields", "60,840", "101", "40%"]
  expect tab.texts(css("tbody tr:first-child > *")) == ["Sky Meadow", "0", "0", "100%"]
  expect (tab.attribute(css(".rival-line"), "points") else "").ends_with(" 120,6")
  expect (tab.attribute(css(".herd-line"), "points") else "").ends_with(" 120,78")
  expect tab.is_disabled("Next day") and tab.is_disabled("Play")

  tab.click("On to next spring")
  for _ in 0..2 {
    expect tab.texts(css(".year")) == ["Year 2 · A late, snowy spring"]
    expect tab.texts(css(".here dd")) == ["100%", "2,600", "40%"]
    expect springs(tab) == ["Year 1: 25%"]
    tab.reload()
  }
}

test "in the second year, Grandmother has the same spring and the same worn meadow" {
  set_time_limit(120s)
  tab = after_a_year_at_home()
  tab.click("On to next spring")
  expect tab.is_visible("Still thin from overgrazing: Home Fields.")
  finish_season(tab)
  hers = grandmother.herd_for(2, [40, 100, 100, 100, 100, 100, 100])
  expect tab.texts(css(".rival b")) == ["{hers.score()}%"]
  expect tab.attribute(css(".rival-line"), "points") == herd_line(hers.diary)
}

test "the report and the save give each meadow its own figures, and each herder her own score" {
  set_time_limit(120s)
  first = saves.old_year(vigors: [55, 70, 100, 40, 90, 61, 85])
  tab = open_with(years: saves.years([first]))
  tab.click("Move to Juniper Bank")
  finish_season(tab)

  // The herd left before its first meal, so every meadow but Juniper Bank regains 15 points.
  expect tab.texts(css("tbody td:last-child"))
    == ["100%", "76%", "100%", "55%", "100%", "40%", "70%"]
  overgrazed_days = tab.texts(css("tbody tr > :nth-child(3)"))
  expect overgrazed_days.map(days => days != "0")
    == [false, false, false, false, false, true, false]

  scores = tab.texts(css(".score b")).filter_map(score => score.replace("%", "").to_int())
  expect scores[0] != scores[1]
  left = [70, 40, 100, 55, 100, 76, 100]
  second = saves.year(0, score: scores[0], rival_score: scores[1], vigors: left)
  expect tab.stored(:local, "springs") == saves.years([first, second])
}
