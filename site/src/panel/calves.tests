// The dates here were worked out by hand from the birthdays. In the first year, Dawa is born on
// 10 April, Pema on 1 May, Nyima on 19 May and Tashi on 29 May.
import test_tabs { BrowserTab, css, open_tab }

import ../rules/mountain { full_vigor }
import ../rules/route { Camp }
import ../testing/playing { hurry_to_juniper, pass_days, play, race_to }
import ../testing/reading { status, today }
import ../testing/saves { open_old_save_in }

with test_tabs

fn advice_shown(tab: BrowserTab) -> Text { tab.texts(css(".calves p")).join("") }

fn held_back(tab: BrowserTab) -> Text { tab.texts(css(".holding b, .holding .ready")).join(" ") }

fn at_birch_on_29_april() -> BrowserTab {
  tab = open_tab("/")
  hurry_to_juniper(tab)
  tab.click("Move to Birch Hollow")
  pass_days(tab, 23)
  tab
}

test "the herd can start the first hard climb on the last day that the card gives" {
  tab = at_birch_on_29_april()
  expect tab.is_visible("A hard climb of 2 days") and tab.is_visible("Must be 10 days old to go on")
  expect (today(tab), advice_shown(tab)) == ("29 April", "Leave by 29 April, or wait for Pema.")
  expect held_back(tab) == ""
  tab.click("Move to Marmot Flat")
  expect status(tab) == "On the trail, arriving on 1 May."

  // The card has nothing to ask of a herd that's already climbing.
  pass_days(tab, 1)
  expect (advice_shown(tab), held_back(tab)) == ("", "")
}

test "a herd that misses that day leaves on the one that the card gives next" {
  tab = at_birch_on_29_april()
  pass_days(tab, 1)
  expect advice_shown(tab) == "The herd can't leave until 11 May."
  expect held_back(tab) == "Pema fit 11 May"
  tab.click("Move to Marmot Flat")
  pass_days(tab, 10)
  expect (today(tab), status(tab)) == ("10 May", "Waiting for the calves, who can go on 11 May.")
  pass_days(tab, 1)
  expect status(tab) == "On the trail, arriving on 13 May."
}

test "the herd's date allows for a calf that's born on the day that another is fit" {
  tab = at_birch_on_29_april()
  pass_days(tab, 12)
  expect (today(tab), advice_shown(tab)) == ("11 May", "Leave by 17 May, or wait for Nyima.")
  pass_days(tab, 7)
  expect advice_shown(tab) == "The herd can't leave until 8 June."
  expect held_back(tab) == "Nyima fit 29 May"
  pass_days(tab, 10)
  expect held_back(tab) == "Nyima fit 29 May Tashi fit 8 Jun"
  pass_days(tab, 11)
  expect (today(tab), advice_shown(tab), held_back(tab)) == ("8 June", "", "")
}

test "before the last climb, the herd waits until its youngest calf is 30 days old" {
  set_time_limit(120s)
  tab = open_tab("/")
  race_to(tab, :raven)
  expect tab.is_visible("A hard climb of 3 days") and tab.is_visible("Must be 30 days old to go on")
  expect (today(tab), advice_shown(tab)) == ("8 April", "The herd can't leave until 28 June.")
  expect held_back(tab) == "Dawa fit 10 May"
  tab.click("Move to Sky Meadow")
  pass_days(tab, 50)
  expect held_back(tab) == "Pema fit 31 May Nyima fit 18 Jun Tashi fit 28 Jun"
  pass_days(tab, 30)
  expect (today(tab), status(tab)) == ("27 June", "Waiting for the calves, who can go on 28 June.")
  pass_days(tab, 1)
  expect status(tab) == "On the trail, arriving on 1 July."
  pass_days(tab, 3)
  expect status(tab) == "This is the highest camp. The herd will summer here."
  expect (tab.count(css(".yak.calf")), advice_shown(tab)) == (4, "")
}

test "the last climb has to start three days before a birth" {
  // In the second year, Karma is born on 12 April, and the last calf on 30 May.
  tab = open_old_save_in(2)
  race_to(tab, :raven)
  pass_days(tab, 1)
  expect (today(tab), advice_shown(tab)) == ("9 April", "Leave by 9 April, or wait for Karma.")
  if each(false, true) {
    pass_days(tab, 1)
    tab.click("Move to Sky Meadow")
    expect status(tab) == "Waiting for the calves, who can go on 29 June."
  } else {
    tab.click("Move to Sky Meadow")
    expect status(tab) == "On the trail, arriving on 12 April."
  }
}

test "a last climb that starts on the season's last day ends in August" {
  set_time_limit(120s)
  tab = open_tab("/")
  race_to(tab, :raven)
  pass_days(tab, 112)
  tab.click("Move to Sky Meadow")
  expect (today(tab), status(tab)) == ("29 July", "On the trail, arriving on 1 August.")
  expect tab.texts(css(".months span")) == ["April", "May", "June", "July"]
}

test "the card gives no day to leave on when the ford will be in flood" {
  set_time_limit(120s)

  // In the second year, Metok is born on 17 May, and Willow Ford floods from the 14th to the 21st.
  tab = open_old_save_in(2)
  race_to(tab, :juniper)
  pass_days(tab, 40)
  expect (today(tab), advice_shown(tab)) == ("13 May", "Leave by 13 May, or wait for Metok.")
  pass_days(tab, 1)
  expect advice_shown(tab) == "The herd can't leave until 22 May."
  tab.click("Move to Birch Hollow")
  pass_days(tab, 3)
  expect status(tab)
    == "Waiting for the calves. Half rations start on 20 May, and the herd leaves on 22 May."
  pass_days(tab, 5)
  expect status(tab) == "On the trail, arriving on 23 May."
}

test "a wait for the calves warns of the half rations that will follow it" {
  set_time_limit(120s)
  tab = open_old_save_in(6)
  play(tab, "19 April, 17 May, 27 May", until: "2 June")
  tab.click("Move to Poppy Slope")
  for _ in 0..3 {
    expect status(tab)
      == "Waiting for the calves. Half rations start on 5 June, and the herd leaves on 11 June."
    expect tab.is_visible("Today's meal gives 100.")
    pass_days(tab, 1)
  }

  expect (today(tab), status(tab)) == ("5 June", "Waiting on half rations for the river to fall.")
  expect tab.is_visible("Today's meal gives 50.")
  pass_days(tab, 6)
  expect status(tab) == "On the trail, arriving on 12 June."
}

test "at Willow Ford, it warns only if the river will be up when the calf is fit" {
  (date, line) = each(
    (
      "19 May",
      "Waiting for the calves. Half rations start on 22 May, and the herd leaves on 25 May.",
    ),
    ("1 May", "Waiting for the calves, who can go on 4 May."),
  )
  tab = open_tab("/")
  play(tab, "13 April", until: date)
  tab.click("Move to Birch Hollow")
  expect status(tab) == line
}

// Finds the days on which the herd would really set out, by giving the order on a copy of each.
fn days_to_leave(season: Season) -> List<Int> {
  var morning = copy season, days = List<Int>()
  while not morning.is_over() {
    var ordered = copy morning
    ordered.move_on()
    if ordered.herd.stage is :walking(day) { days.push(day) }
    morning.pass_day()
  }

  days
}

test "at any camp, on any day, the card's date is one that the herd really can leave on" {
  set_time_limit(120s)
  (year, camp) = (each(1..=8), each(Camp.home, :juniper, :birch, :marmot, :poppy, :raven))
  var season = Season(year, full_vigor)
  while season.herd.camp != camp {
    season.move_on()
    season.pass_day()
  }

  days = days_to_leave(season)
  while days.first_where(day => day >= season.day()) is some(first) {
    unborn = season.herd.calves.first_where(calf => calf.birthday > season.day())
    if first > season.day() {
      expect advice(season) == "The herd can't leave until {words.date(first)}."
    } else if unborn is some(calf) {
      last = days.last_where(day => day < calf.birthday) else panic("it can leave today")
      expect advice(season) == "Leave by {words.date(last)}, or wait for {calf.name}."
    } else {
      expect advice(season) is none
    }

    season.pass_day()
  }
}
