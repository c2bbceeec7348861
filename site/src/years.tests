import test_tabs { BrowserTab, css, open_tab, wait }

import ./chart/lines { herd_line }
import ./rules/grandmother
import ./testing/playing { finish_season, keep, pass_days, start_over, take_up }
import ./testing/reading { is_behind, springs }
import ./testing/saves { open_old_save_in, open_with }

with test_tabs

fn after_a_year_at_home() -> BrowserTab {
  tab = open_tab("/")
  finish_season(tab)
  tab
}

// Adds up the heights of the bars in one of the chart's paths.
fn bar_total(tab: BrowserTab, selector: Str) -> Int {
  path = tab.attribute(css(selector), "d") else panic("there are no bars")
  path.split('V').list().filter_map(bar => bar.strip_suffix("h1")?.to_int()).sum(top => 100 - top)
}

test "the report counts the damage, and the meadow grows less the next year, even after a reload" {
  set_time_limit(120s)
  tab = after_a_year_at_home()

  // The nourishment, the mouthfuls and the overgrazed days were worked out apart from this code.
  expect bar_total(tab, ".herd-meals") == 2720
  expect 100 * 2720 / bar_total(tab, ".best-meals") == 25
  expect tab.texts(css(".score b")) == ["25%", "82%"]
  expect tab.texts(css("tbody tr:last-child > *")) == ["Home Fields", "60,840", "101", "40%"]
  expect tab.texts(css("tbody tr:first-child > *")) == ["Sky Meadow", "0", "0", "100%"]
  expect (tab.attribute(css(".rival-line"), "points") else "").ends_with(" 120,6")
  expect (tab.attribute(css(".herd-line"), "points") else "").ends_with(" 120,78")
  expect tab.is_disabled("Next day") and tab.is_disabled("Play")

  tab.click("On to next spring")
  for _ in 0..2 {
    expect tab.texts(css(".year")) == ["Year 2 · A late, snowy spring"]
    expect tab.texts(css(".here dd")) == ["100%", "2,600", "40%"]
    expect springs(tab) == ["Year 1: 25%"]
    tab.reload()
  }
}

test "a replayed spring starts from the same meadows, and replaces its score" {
  set_time_limit(120s)
  tab = after_a_year_at_home()
  tab.click("Replay this spring")
  expect tab.texts(css(".here dd")) == ["100%", "6,500", "100%"]
  pass_days(tab, 12)
  tab.click("Move to Juniper Bank")
  finish_season(tab)
  score = tab.texts(css(".score b"))[0]
  expect score != "25%" and springs(tab) == ["Year 1: {score}"]
}

test "starting over asks first" {
  tab = open_old_save_in(2, vigors: [55, 100, 100, 100, 100, 100, 100])
  tab.click("Start over")
  tab.press("escape")
  expect tab.texts(css(".here dd"))[2] == "55%"
  start_over(tab)
  expect tab.texts(css(".here dd"))[2] == "100%" and not tab.is_visible("Start over")
}

test "the first spring can be started over as soon as it has begun" {
  tab = open_tab("/")
  expect not tab.is_visible("Start over")
  (button, presses) = each(("Next day", 3), ("Begin the season", 1), ("Move to Juniper Bank", 1))
  for _ in 0..presses { tab.click(button) }
  start_over(tab)
  for _ in 0..2 {
    wait(5s)
    expect tab.texts(css(".calendar p")) == ["1 April", "Year 1 · A gentle spring"]
    expect tab.is_visible("Begin the season") and tab.is_visible("Move to Juniper Bank")
    expect not tab.is_visible("Start over")
    tab.reload()
  }
}

test "a damaged save starts from the first year" {
  damaged = each(
    saves.old_year(vigors: [55]),
    saves.old_year(vigors: [39, 100, 100, 100, 100, 100, 100]),
    saves.old_year(score: -7000),
    saves.old_year(score: -1),
    saves.old_year(score: 101),
    saves.old_year(rival_score: -1),
    saves.old_year(rival_score: 101),
  )
  tab = open_with(years: saves.years([damaged]))
  expect tab.texts(css(".year")) == ["Year 1 · A gentle spring"]
  expect springs(tab) == []
}

test "saved scores of 0 and 100 are kept, and only a win over Grandmother is marked" {
  scores = [(0, 100), (100, 0), (82, 82)]
  years = scores.map(((yours, hers)) => saves.old_year(score: yours, rival_score: hers))
  tab = open_with(years: saves.years(years))
  expect springs(tab) == ["Year 1: 0%", "Year 2: 100%", "Year 3: 82%"]
  expect tab.texts(css(".past-springs .success")) == ["Year 2: 100%"]
  expect tab.is_visible("Every meadow is in full health, and there are new calves on the way.")
}

test "in the second year, Grandmother has the same spring and the same worn meadow" {
  set_time_limit(120s)
  tab = after_a_year_at_home()
  tab.click("On to next spring")
  expect tab.is_visible("Still thin from overgrazing: Home Fields.")
  finish_season(tab)
  hers = grandmother.herd_for(2, [40, 100, 100, 100, 100, 100, 100])
  expect tab.texts(css(".rival b")) == ["{hers.score()}%"]
  expect tab.attribute(css(".rival-line"), "points") == herd_line(hers.diary)
}

test "two tabs that play at once keep one result for each year" {
  set_time_limit(120s)
  (first, second) = (open_tab("/"), open_tab("/"))
  first.set_frame_rate(4)
  first.click("Play")
  wait(10s)
  second.click("Move to Juniper Bank")
  finish_season(second)

  // The second tab began later, so it has to take up the first's result and replay it.
  score = second.texts(css(".score b"))[0]
  expect first.texts(css(".score b"))[0] == "25%" and score != "25%"
  expect springs(first) == ["Year 1: 25%"]
  expect is_behind(second) and not is_behind(first)
  take_up(second)
  second.click("Replay this spring")
  expect not is_behind(second)
  second.click("Move to Juniper Bank")
  finish_season(second)
  expect springs(first) == ["Year 1: {score}"]
  expect is_behind(first) and not is_behind(second)

  // The next year starts from the spring that was kept, which spared Home Fields.
  take_up(first)
  first.click("On to next spring")
  expect first.texts(css(".here dd"))[2] == "100%"
  finish_season(first)
  both_years = springs(first)
  expect both_years.size == 2

  // It's now too late for the other tab to play the first year again.
  second.click("Replay this spring")
  expect is_behind(second)
  finish_season(second)
  expect second.texts(css(".score b"))[0] == "25%"
  expect springs(second) == both_years
  take_up(second)
  second.click("On to next spring")
  expect second.texts(css(".year")) == ["Year 3 · An early, warm spring"]
  expect not is_behind(second)
}

test "a spring from a game that was forgotten isn't added to the new one" {
  set_time_limit(120s)
  forgotten = open_old_save_in(2, vigors: [40, 40, 40, 40, 40, 40, 40])
  tab = open_tab("/")
  start_over(tab)
  finish_season(tab)
  finish_season(forgotten)
  expect springs(tab) == ["Year 1: 25%"]
  expect is_behind(forgotten) and not is_behind(tab)
}

test "a tab that was left open doesn't overwrite a spring that was finished in another" {
  set_time_limit(120s)
  (left_open, tab) = (open_tab("/"), open_tab("/"))
  tab.click("Move to Juniper Bank")
  finish_season(tab)
  expect springs(tab) == ["Year 1: 31%"]
  was_told_in_time = is_behind(left_open)
  finish_season(left_open)
  expect springs(tab) == ["Year 1: 31%"]
  expect was_told_in_time
}

test "the years go on while the storage is full, and are saved once there's room" {
  set_time_limit(120s)
  tab = open_tab("/")
  tab.set_storage_full(true)
  finish_season(tab)
  tab.click("On to next spring")
  expect not is_behind(tab)
  tab.set_storage_full(false)
  finish_season(tab)
  tab.reload()
  expect springs(tab) == ["Year 1: 25%", "Year 2: 12%"]
}

test "a later spring is replayed on the worn meadows that it started with" {
  set_time_limit(120s)
  tab = open_old_save_in(2, vigors: [55, 70, 100, 100, 100, 100, 100])
  finish_season(tab)
  tab.click("Replay this spring")
  expect tab.texts(css(".year")) == ["Year 2 · A late, snowy spring"]
  expect (tab.texts(css(".here dd"))[2], tab.texts(css(".next dd"))[2]) == ("55%", "70%")
}

test "the report and the save give each meadow its own figures, and each herder her own score" {
  set_time_limit(120s)
  first = saves.old_year(vigors: [55, 70, 100, 40, 90, 61, 85])
  tab = open_with(years: saves.years([first]))
  tab.click("Move to Juniper Bank")
  finish_season(tab)

  // The herd left before its first meal, so every meadow but Juniper Bank regains 15 points.
  expect tab.texts(css("tbody td:last-child"))
    == ["100%", "76%", "100%", "55%", "100%", "40%", "70%"]
  overgrazed_days = tab.texts(css("tbody tr > :nth-child(3)"))
  expect overgrazed_days.map(days => days != "0")
    == [false, false, false, false, false, true, false]

  scores = tab.texts(css(".score b")).filter_map(score => score.replace("%", "").to_int())
  expect scores[0] != scores[1]
  left = [70, 40, 100, 55, 100, 76, 100]
  second = saves.year(0, score: scores[0], rival_score: scores[1], vigors: left)
  expect tab.stored(:local, "springs") == saves.years([first, second])
}

test "a year that found the storage full is saved with the next day's play, once there's room" {
  set_time_limit(120s)
  tab = open_tab("/")
  tab.set_storage_full(true)
  finish_season(tab)
  tab.click("On to next spring")
  pass_days(tab, 2)
  tab.set_storage_full(false)
  pass_days(tab, 1)
  tab.reload()
  expect tab.texts(css(".past-springs .scored, .date")) == ["4 April", "Year 1: 25%"]
}
