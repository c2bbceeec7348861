// What's kept of a damaged save, and what the player is told.
import test_tabs { css, open_tab, wait }

import ../testing/playing { finish_season, pass_days }
import ../testing/reading { notices, springs, today }
import ../testing/saves { open_with }

with test_tabs

const worn_home: List<Int> = [70, 100, 100, 100, 100, 100, 100]

test "a score of 101 in the third year of four leaves the first two" {
  set_time_limit(120s)
  years = saves.years([
    saves.old_year(score: 70),
    saves.old_year(score: 75, vigors: worn_home),
    saves.old_year(score: 101),
    saves.old_year(score: 80),
  ])
  tab = open_with(years: years)
  expect tab.texts(css(".date, .year")) == ["1 April", "Year 3 · An early, warm spring"]
  expect springs(tab) == ["Year 1: 70%", "Year 2: 75%"]
  expect tab.texts(css(".here dd"))[2] == "70%"
  expect notices(tab) == ["Your springs from year 3 on couldn't be read."]

  finish_season(tab)
  tab.reload()
  expect springs(tab).size == 3 and notices(tab) == []
}

test "whichever year is damaged, and however, those before it are kept and the loss is told" {
  set_time_limit(120s)
  whole = saves.old_year(score: 60)
  damaged = each(
    saves.old_year(score: -1),
    saves.old_year(score: 60, vigors: [39, 100, 100, 100, 100, 100, 100]),
    whole.replace("60", "6o"),
    whole.replace("score", "scare"),
    whole.replace(",100]", "]"),
    whole.replace("}", ""),
    whole.first_bytes(20),
    saves.year(5, score: 60),
    saves.year(-1, score: 60),
    saves.year(3, score: 60).replace("calves", "halves"),
    "null",
  )
  kept = each(0..3)
  var years = List.filled_by(3, i => saves.old_year(score: 70 + i))
  years[kept] = damaged
  tab = open_with(years: saves.years(years))
  expect springs(tab) == List.filled_by(kept, i => "Year {i + 1}: {70 + i}%")
  expect tab.has_text(css(".year"), "Year {kept + 1} ")
  expect notices(tab) == ["Your springs from year {kept + 1} on couldn't be read."]
  expect tab.stored(:local, "springs") == saves.years(years)
}

test "a damaged save starts from the first year" {
  damaged = each(
    saves.old_year(vigors: [55]),
    saves.old_year(vigors: [39, 100, 100, 100, 100, 100, 100]),
    saves.old_year(score: -7000),
    saves.old_year(score: -1),
    saves.old_year(score: 101),
    saves.old_year(rival_score: -1),
    saves.old_year(rival_score: 101),
  )
  tab = open_with(years: saves.years([damaged]))
  expect tab.texts(css(".year")) == ["Year 1 · A gentle spring"]
  expect springs(tab) == []
}

test "saved scores of 0 and 100 are kept, and only a win over Grandmother is marked" {
  scores = [(0, 100), (100, 0), (82, 82)]
  years = scores.map(((yours, hers)) => saves.old_year(score: yours, rival_score: hers))
  tab = open_with(years: saves.years(years))
  expect springs(tab) == ["Year 1: 0%", "Year 2: 100%", "Year 3: 82%"]
  expect tab.texts(css(".past-springs .success")) == ["Year 2: 100%"]
  expect tab.is_visible("Every meadow is in full health, and there are new calves on the way.")
}

test "a save that can't be read at all is left as it is, with a notice that stays until dismissed" {
  tab = open_with(years: "oops")
  wait(10m)
  expect tab.texts(css(".year")) == ["Year 1 · A gentle spring"]
  expect notices(tab) == ["Your springs from year 1 on couldn't be read."]
  tab.click("Dismiss")
  expect notices(tab) == []
  expect tab.stored_keys(:local) == ["springs"] and tab.stored(:local, "springs") == "oops"
}

test "there's no notice when nothing is saved, or when the save is whole" {
  tab = open_tab("/")
  expect notices(tab) == [] and tab.stored_keys(:local) == []
  tab.store(:local, "springs", saves.years(List.filled(each(0, 2), saves.old_year(score: 70))))
  tab.reload()
  expect notices(tab) == []
}

const unreadable = "Your spring in progress couldn't be read."
const dropped = "Your spring in progress was dropped, as it doesn't follow from the years kept."

test "a spring in progress that's damaged, or doesn't follow, is dropped alone, with a notice" {
  years = saves.years([saves.old_year(score: 70), saves.old_year(score: 75, vigors: worn_home)])
  tab = open_with(years: years)
  pass_days(tab, 2)
  whole = tab.stored(:local, "spring") else panic("the spring wasn't saved")
  (damaged, notice) = each(
    ("oops", unreadable),
    (whole.first_bytes(whole.size - 3), unreadable),
    (whole.replace("next_day", "fly"), unreadable),
    (whole.replace("steps", "stops"), unreadable),
    (whole.replace("[70,", "[39,"), unreadable),
    (whole.replace(`"year":3`, `"year":0`), unreadable),
    (whole.replace("[70,", "[71,"), dropped),
    (whole.replace(`"year":3`, `"year":2`), dropped),
    (whole.replace(`"year":3`, `"year":4`), dropped),
    (whole.replace(`"year":3`, `"year":9007199254740991`), dropped),
    (whole.replace(`"year":3`, `"year":9223372036854775807`), dropped),
    (whole.replace(`"next_day"`, List.filled(70, `"next_day"`).join(",")), dropped),
  )
  tab.store(:local, "spring", damaged)
  tab.reload()
  expect tab.texts(css(".date, .year")) == ["1 April", "Year 3 · An early, warm spring"]
  expect springs(tab) == ["Year 1: 70%", "Year 2: 75%"] and notices(tab) == [notice]
  expect (tab.stored(:local, "springs"), tab.stored(:local, "spring")) == (years, damaged)

  pass_days(tab, 1)
  tab.reload()
  expect today(tab) == "2 April" and notices(tab) == []
}

test "a damaged year takes the spring in progress with it, and the notice tells of both" {
  tab = open_with(years: saves.years([saves.old_year(score: 70), saves.old_year(score: 75)]))
  pass_days(tab, 2)
  damaged = saves.years([saves.old_year(score: 70), saves.old_year(score: 101)])
  tab.store(:local, "springs", damaged)
  tab.reload()
  expect tab.texts(css(".date, .year")) == ["1 April", "Year 2 · A late, snowy spring"]
  expect notices(tab) == ["Your springs from year 2 on couldn't be read. {dropped}"]

  // Playing on leaves the finished years alone until the spring is over.
  pass_days(tab, 1)
  tab.reload()
  expect today(tab) == "2 April" and tab.stored(:local, "springs") == damaged
}
