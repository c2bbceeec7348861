import test_tabs { BrowserTab, css, open_tab }

import ../testing/playing { keep, play, sparing_sixth }
import ../testing/reading { flags_shown, goal, notices, past_reckonings, reckoning, springs }
import ../testing/saves { open_after, open_old_save_in, open_with }

with test_tabs

fn table_column(tab: BrowserTab, n: Int) -> Text {
  tab.texts(css(".tallies tbody tr > :nth-child({n})")).join(", ")
}

fn strong_calves(tab: BrowserTab) -> Int { tab.count(css(".raised .is-strong")) }

test "six springs that spare every meadow beat the record, and the next six starts from none" {
  set_time_limit(4m)
  tab = open_tab("/")
  for i, (moves, score, strong, hers) in [
    ("13 April, 7 May, 8 June, 15 June, 3 July, 13 July", "79%", 1, 1),
    ("19 April, 8 May, 28 May, 14 June, 5 July, 15 July", "92%", 4, 3),
    ("10 April, 22 April, 10 May, 20 May, 13 June, 1 July", "88%", 4, 6),
    ("20 April, 11 May, 26 May, 15 June, 30 June, 10 July", "90%", 4, 10),
    ("13 April, 27 April, 28 May, 9 June, 29 June, 9 July", "87%", 2, 12),
    (sparing_sixth, "88%", 4, 22),
  ] {
    expect reckoning(tab) == []
    if i > 0 { tab.click("On to next spring") }
    play(tab, moves)
    expect (tab.texts(css(".score b"))[0], strong_calves(tab)) == (score, strong)
    expect tab.has_text(css(".raised p"), "Grandmother had {hers} by now")
  }

  for _ in 0..2 {
    expect reckoning(tab) == ["You beat Grandmother's record!", "26", "22"]
    expect tab.is_focused(css(".panel > :first-child h2")) and tab.is_focused(css(".reckoning h2"))
    expect table_column(tab, 2) == "1, 4, 4, 4, 2, 4, 19, 7"
    expect table_column(tab, 3) == "1, 2, 3, 4, 2, 4, 16, 6"
    expect flags_shown(tab)
      == (
        [
          "1 flag",
          "4 flags",
          "4 flags",
          "4 flags",
          "2 flags",
          "11 flags",
          "Years 1 to 6: 26 flags in all",
        ],
        26,
      )
    tab.reload()
  }

  tab.click("On to next spring")
  expect goal(tab) == "You have 0 flags. Grandmother's record is 27." and flags_shown(tab).1 == 0
  expect past_reckonings(tab) == ["Years 1 to 6: you beat her record, 26 to 22."]
}

test "the reckoning follows whichever result stands" {
  set_time_limit(120s)
  tab = open_after([1, 4, 4, 4, 2])
  play(tab, sparing_sixth)
  tab.click("Replay this spring")
  expect reckoning(tab) == []
  play(tab, "17 April, 7 May, 26 May, 15 June, 5 July")
  expect strong_calves(tab) == 4
  expect tab.texts(css(".choice p"))[0]
    == "This replay scored 92% with 6 flags, so your earlier 88% with 11 flags stands."
  expect reckoning(tab) == [
    "You beat Grandmother's record!",
    "26",
    "22",
    "This counts the result that stands, and not the one below.",
  ]

  celebration = css(".wind-horses, .reckoning.won, .cheer")
  expect tab.count(celebration) == 3

  tab.click(keep)
  expect tab.count(celebration) == 0
  expect reckoning(tab) == ["You fell short of Grandmother's record", "21", "22"]
  expect table_column(tab, 2) == "1, 4, 4, 4, 2, 4, 19, 2" and springs(tab)[5] == "Year 6: 92%"
  expect past_reckonings(tab) == ["Years 1 to 6: you fell short of her record, 21 to 22."]
}

test "six springs that feed as well as they can wear the mountain out, and fall short" {
  set_time_limit(4m)
  tab = open_tab("/")
  for i, (moves, scores, strong) in [
    ("13 April, 24 April, 17 May, 15 June, 2 July, 13 July", "90% 82%", 4),
    ("18 April, 13 May, 28 May, 14 June, 4 July, 15 July", "88% 79%", 3),
    ("10 April, 25 April, 10 May, 20 May, 18 June, 1 July", "85% 80%", 3),
    ("26 April, 12 May, 26 May, 5 June, 2 July, 7 July", "85% 79%", 2),
    ("17 April, 30 April, 16 May, 9 June, 30 June, 4 July", "82% 76%", 1),
    ("25 April, 17 May, 31 May, 23 June, 12 July, 22 July", "73% 69%", 0),
  ] {
    if i > 0 { tab.click("On to next spring") }
    play(tab, moves)
    expect (tab.texts(css(".score b")).join(" "), strong_calves(tab)) == (scores, strong)
  }

  expect tab.texts(css(".meadows td:last-child")) == List.filled(7, "40%")
  expect reckoning(tab) == ["You fell short of Grandmother's record", "13", "22"]
  tab.click("On to next spring")
  expect tab.texts(css(".here dd"))[2] == "40%"
  expect goal(tab) == "You have 0 flags. Grandmother's record is 27."
}

test "as many flags as hers match the record" {
  set_time_limit(120s)
  tab = open_after([0, 4, 4, 3, 0])
  play(tab, sparing_sixth)
  expect reckoning(tab) == ["You matched Grandmother's record", "22", "22"]
  expect tab.count(css(".wind-horses, .reckoning.won, .cheer")) == 0
}

test "a reckoning says how many of its springs were from before there were flags" {
  set_time_limit(120s)
  tab = open_old_save_in(6)
  expect notices(tab) == [] and flags_shown(tab).0[..5] == List.filled(5, "not counted")
  play(tab, sparing_sixth)
  expect reckoning(tab)
    == ["You fell short of Grandmother's record", "11", "22", "5 springs weren't counted."]
  expect table_column(tab, 2) == "not counted, ".repeat(5) + "4, 4, 7"
  expect past_reckonings(tab)
    == ["Years 1 to 6: you fell short of her record, 11 to 22. 5 springs weren't counted."]
}

test "a six can be won with one spring that wasn't counted" {
  set_time_limit(120s)
  tab = open_with(years: saves.years([saves.old_year()] + List.filled(4, saves.year(4))))
  play(tab, sparing_sixth)
  expect reckoning(tab)
    == ["You beat Grandmother's record!", "27", "22", "1 spring wasn't counted."]
  expect past_reckonings(tab)
    == ["Years 1 to 6: you beat her record, 27 to 22. 1 spring wasn't counted."]
}

test "a six that ended before there were flags has no reckoning, in the list or on its report" {
  set_time_limit(120s)
  tab = open_old_save_in(8)
  expect tab.has_text(css(".year"), "Year 8 ") and past_reckonings(tab) == [] and notices(tab) == []
  expect goal(tab) == "You have 0 flags. Grandmother's record is 27."

  tab.close()
  sixth = open_old_save_in(6)
  play(sixth, sparing_sixth)
  years = sixth.stored(:local, "springs") else panic("nothing was saved")
  sixth.store(:local, "springs", years.replace(`"strong_calves":4,`, ""))
  sixth.reload()
  expect sixth.texts(css(".score b"))[0] == "88%" and notices(sixth) == []
  expect reckoning(sixth) == [] and past_reckonings(sixth) == [] and flags_shown(sixth).1 == 0

  // Played again, the sixth spring is a new result, which counts and ends the six afresh.
  sixth.click("Replay this spring")
  play(sixth, sparing_sixth)
  expect reckoning(sixth)[1..] == ["11", "22", "5 springs weren't counted."]
}

test "each past six is listed against its own record, the latest first" {
  expect past_reckonings(open_after([4, 4, 4, 4, 0, 0, 4, 4, 4, 4, 4, 0, 4])) == [
    "Years 7 to 12: you matched her record, 27 to 27.",
    "Years 1 to 6: you beat her record, 23 to 22.",
  ]
}
