// Playing a finished spring again, and which result then stands.
import test_tabs { BrowserTab, css, open_tab }

import ./testing/playing { finish_season, for_82_and_four, keep, pass_days, play, replaying_31 }
import ./testing/reading { flags_shown, is_behind, springs }
import ./testing/saves { open_old_save_in }

with test_tabs

const for_88_and_three = "13 April, 24 April, 17 May, 6 June, 30 June, 12 July"

fn replay(tab: BrowserTab, moves: Str) {
  tab.click("Replay this spring")
  play(tab, moves)
}

fn vigors_shown(tab: BrowserTab) -> (Text, Text) {
  (tab.texts(css(".here dd"))[2], tab.texts(css(".next dd"))[2])
}

test "a replayed spring starts from the same meadows, and replaces its score" {
  set_time_limit(120s)
  tab = open_tab("/")
  finish_season(tab)
  tab.click("Replay this spring")
  expect tab.texts(css(".here dd")) == ["100%", "6,500", "100%"]
  pass_days(tab, 12)
  tab.click("Move to Juniper Bank")
  finish_season(tab)
  score = tab.texts(css(".score b"))[0]
  expect score != "25%" and springs(tab) == ["Year 1: {score}"]
}

test "a later spring is replayed on the worn meadows that it started with" {
  set_time_limit(120s)
  tab = open_old_save_in(2, vigors: [55, 70, 100, 100, 100, 100, 100])
  finish_season(tab)
  tab.click("Replay this spring")
  expect tab.texts(css(".year")) == ["Year 2 · A late, snowy spring"]
  expect (tab.texts(css(".here dd"))[2], tab.texts(css(".next dd"))[2]) == ("55%", "70%")
}

test "after a lower replay, the earlier result stands, with the meadows that it left" {
  set_time_limit(120s)
  tab = replaying_31()
  finish_season(tab)
  expect tab.texts(css(".score b")) == ["25%", "82%"]
  expect springs(tab) == ["Year 1: 31%"]
  expect tab.texts(css(".choice p")) == [
    "This replay scored 25% with 0 flags, so your earlier 31% with 1 flag stands.",
    "Next spring starts from that earlier result's meadows, with Juniper Bank at 40%.",
  ]
  expect tab.texts(css("th:last-child")) == ["Vigor if kept"]
  expect not is_behind(tab)
  tab.click("On to next spring")
  expect tab.texts(css(".year")) == ["Year 2 · A late, snowy spring"]
  expect vigors_shown(tab) == ("100%", "40%")
}

test "the choice says so when the earlier result left every meadow whole" {
  set_time_limit(120s)
  tab = open_tab("/")
  play(tab, "13 April, 7 May, 8 June, 15 June, 3 July, 13 July")
  expect tab.texts(css(".report h2, .score b")) == ["Grandmother nods", "79%", "82%"]
  replay(tab, "")
  expect tab.texts(css(".choice p")) == [
    "This replay scored 25% with 0 flags, so your earlier 79% with 1 flag stands.",
    "Next spring starts from that earlier result's meadows, all in full health.",
  ]
}

test "a lower replay is kept if the player chooses it, and then its meadows are next year's" {
  set_time_limit(120s)
  tab = replaying_31()
  finish_season(tab)
  tab.click(keep)
  expect springs(tab) == ["Year 1: 25%"]
  expect not tab.is_visible(keep) and not is_behind(tab)
  expect tab.texts(css("th:last-child")) == ["Vigor next year"]
  tab.click("On to next spring")
  expect vigors_shown(tab) == ("40%", "100%")
}

test "a higher replay replaces the earlier result, with no choice offered" {
  set_time_limit(120s)
  tab = replaying_31()
  play(tab, for_82_and_four)
  expect springs(tab) == ["Year 1: 82%"] and not tab.is_visible(keep)
}

test "a replay is still a replay after a reload, and so is its choice" {
  set_time_limit(120s)
  tab = replaying_31()
  tab.reload()
  pass_days(tab, 10)
  tab.reload()
  expect tab.texts(css(".date, .year")) == ["11 April", "Year 1 · A gentle spring"]
  expect tab.texts(css(".here h2")) == ["Home Fields"] and springs(tab) == ["Year 1: 31%"]
  finish_season(tab)
  tab.reload()
  expect tab.is_visible(
    "This replay scored 25% with 0 flags, so your earlier 31% with 1 flag stands."
  )
  tab.click(keep)
  tab.reload()
  expect tab.texts(css(".score b")) == ["25%", "82%"] and springs(tab) == ["Year 1: 25%"]
  expect not tab.is_visible(keep)
}

test "a replay with a higher score but fewer flags is kept only if it's chosen" {
  set_time_limit(120s)
  tab = open_tab("/")
  play(tab, for_82_and_four)
  expect tab.texts(css(".raised .strength"))
    == ["76/75 strong", "77/75 strong", "76/75 strong", "79/75 strong"]
  expect flags_shown(tab) == (["4 flags", "Years 1 to 6: 4 flags in all"], 4)

  replay(tab, for_88_and_three)
  tab.reload()
  expect tab.texts(css(".raised li"))[2] == "Nyima 74/75 small"
  expect tab.texts(css(".raised p"))[0]
    == "This spring would win 3 flags if it were kept. You have 4 in this six."
  expect tab.texts(css(".choice p"))[0]
    == "This replay scored 88% with 3 flags, so your earlier 82% with 4 flags stands."
  expect springs(tab) == ["Year 1: 82%"]
  expect flags_shown(tab) == (["4 flags", "Years 1 to 6: 4 flags in all"], 4)
  tab.click(keep)
  expect springs(tab) == ["Year 1: 88%"]
  expect flags_shown(tab) == (["3 flags", "Years 1 to 6: 3 flags in all"], 3)
}

test "more flags don't make up for a lower score, and a replay that's lower in neither stands" {
  set_time_limit(120s)
  tab = open_tab("/")
  play(tab, for_88_and_three)
  replay(tab, for_82_and_four)
  expect tab.texts(css(".choice p"))[0]
    == "This replay scored 82% with 4 flags, so your earlier 88% with 3 flags stands."
  expect springs(tab) == ["Year 1: 88%"] and tab.is_visible(keep)
  expect flags_shown(tab) == (["3 flags", "Years 1 to 6: 3 flags in all"], 3)

  replay(tab, "13 April, 30 April, 17 May, 15 June, 3 July, 13 July")
  expect springs(tab) == ["Year 1: 90%"] and not tab.is_visible(keep)
  expect flags_shown(tab) == (["4 flags", "Years 1 to 6: 4 flags in all"], 4)
}
