import test_tabs { BrowserTab, css, open_tab }

import ../rules/route { Camp }
import ../rules/season { Season }
import ../testing/playing { hurry_to_juniper, pass_days, play, race_to }
import ../testing/reading { status }
import ../testing/saves { open_old_save_in }

with test_tabs

test "the meadow cards count what has grown and what's been eaten" {
  tab = open_tab("/")
  expect tab.texts(css(".here dd")) == ["100%", "6,500", "100%"]

  // Juniper Bank is 550 meters up, and the winter left 183 mm of snow there.
  expect tab.texts(css(".next dd")) == ["19 cm", "0", "100%"]
  expect tab.texts(css(".site")) == ["3,400 m, level ground", "3,950 m, sunny slope"]
  expect tab.is_visible("The herd needs 1,000 mouthfuls a day.")

  // Nine days grow 11,700 more mouthfuls, and the herd eats 9,000 of the 18,200.
  pass_days(tab, 9)
  expect tab.texts(css(".here dd")) == ["88%", "9,200", "100%", "49%"]
  expect tab.texts(css(".growth")) == ["Ripening", "First shoots"]
  expect tab.is_visible("The herd needs 1,040 mouthfuls a day.")
  expect status(tab) == "Juniper Bank is turning green."
}

test "a herder who lingers is told of better grass, and then of overgrazing" {
  tab = open_tab("/")
  pass_days(tab, 14)
  expect status(tab) == "The grass is better at Juniper Bank now."
  expect tab.texts(css(".signpost.best")) == ["★ Juniper Bank"]
  expect not tab.is_visible("Overgrazed")
  pass_days(tab, 10)
  expect status(tab) == "The herd is wearing this meadow out."
  expect tab.is_visible("Overgrazed")
}

test "the herder is warned before the first meal that costs a meadow vigor" {
  tab = open_tab("/")

  // The 19th meal makes 19,400 mouthfuls eaten of 29,120, and the 20th makes 20,440 of 30,108.
  pass_days(tab, 18)
  expect status(tab) == "The grass is better at Juniper Bank now."
  expect tab.count(css(".warning")) == 0
  pass_days(tab, 1)
  expect status(tab) == "The herd is wearing this meadow out."
  expect tab.texts(css(".warning")) == ["Today's meal will overgraze Home Fields."]

  // Leaving that morning is soon enough.
  tab.click("Move to Juniper Bank")
  expect tab.count(css(".warning")) == 0
  pass_days(tab, 2)
  expect tab.attribute(css(".pasture.home .scars"), "d") == ""
}

test "whatever the herd is doing, a warning shows on just the mornings that count against it" {
  set_time_limit(120s)
  tab = open_old_save_in(3, vigors: [40, 55, 70, 85, 70, 55, 40])
  var season = Season(3, [40, 55, 70, 85, 70, 55, 40]), stages_warned = Set<Text>()
  while not season.is_over() {
    if season.day() % 14 == 0 and season.day() > 0 {
      if season.herd.stage == :grazing { tab.press("m") }
      season.move_on()
    }

    (camp, stage) = (season.herd.camp, season.herd.stage)
    days_before = season.mountain.meadow(camp).overgrazed_days
    season.pass_day()
    if season.mountain.meadow(camp).overgrazed_days > days_before {
      expect tab.texts(css(".warning")) == ["Today's meal will overgraze {camp.title}."]
      stages_warned.add(if camp == :sky { "at the top" } else { stage.name })
    } else {
      expect tab.count(css(".warning")) == 0
    }

    pass_days(tab, 1)
  }

  expect stages_warned.size == 4
}

test "a meadow that's snowed on after it has sprouted is said to be under snow" {
  set_time_limit(120s)
  tab = open_tab("/")
  race_to(tab, :birch)

  // Marmot Flat grows for one day in May, and then the storms bury it.
  pass_days(tab, 39)
  expect tab.texts(css(".next .growth, .next dd")) == ["First shoots", "100%", "370", "100%"]
  pass_days(tab, 5)
  expect tab.count(css(".pasture.marmot.buried")) == 1
  expect tab.texts(css(".next .growth, .next dd")) == ["Under snow", "12 cm", "100%", "370", "100%"]
  pass_days(tab, 1)
  expect tab.attribute(css(`.route rect[x="47"][y="36"]`), "fill") == "hsl(208 50% 92%)"
}

test "the ford's forecast comes true, and marks the days that are too deep" {
  tab = open_tab("/")
  hurry_to_juniper(tab)
  expect tab.is_visible("1 day, across Willow Ford")
  forecast = tab.texts(css(".depth"))
  too_deep = forecast.filter(depth => (depth.to_int() else panic("that isn't a depth")) > 60)
  expect forecast.size == 7 and too_deep.size == 2 and tab.texts(css(".depth.unsafe")) == too_deep
  for depth in forecast {
    expect tab.texts(css(".ford-marker"))[0].ends_with(" {depth} cm")
    pass_days(tab, 1)
  }
}

test "the calves' card says who's holding the herd back, and until when" {
  tab = open_tab("/")
  expect tab.texts(css(".age")) == ["due 10 Apr", "due 1 May", "due 19 May", "due 29 May"]
  expect tab.count(css(".ready")) == 0
  expect tab.is_visible("Leave by 8 April, or wait for Dawa.")
  pass_days(tab, 9)
  expect tab.is_visible("The herd can't leave until 13 April.")
  expect tab.texts(css(".holding span")) == ["born today", "fit 13 Apr"]
  pass_days(tab, 3)
  expect tab.texts(css(".age"))[0] == "3 days old" and tab.count(css(".ready")) == 0
}

test "the forecast starts today, and gives the air at the herd's own height" {
  tab = open_tab("/")
  hurry_to_juniper(tab)

  // The valley will have 5.6, 5.3, 4.8, 2.9, 3.1, 3.0 and 6.5 degrees, and this camp 3.3 less.
  expect tab.texts(css(".degrees")) == ["2°", "2°", "2°", "0°", "0°", "0°", "3°"]
  expect tab.texts(css(".outlook li:nth-child(6) small")) == ["11 Apr"]
  expect tab.attribute(css(".outlook li:nth-child(6) .sky"), "aria-label") == "stormy"
}

test "at Marmot Flat, the forecast, the picture and the herd all go by Stony Ford" {
  tab = open_tab("/")
  race_to(tab, :marmot)
  pass_days(tab, 32)

  // On 8 May, only the lower ford is too deep.
  expect tab.is_visible("Stony Ford, in cm. It's safe to cross at 60 or less.")
  expect tab.texts(css(".depth")) == ["57", "63", "64", "68", "75", "66", "55"]
  expect tab.texts(css(".depth.unsafe")) == ["63", "64", "68", "75", "66"]
  expect tab.texts(css(".ford-marker")) == ["✕ 61 cm", "≈ 57 cm"]
  expect tab.count(css(".reach.flooded")) == 1

  pass_days(tab, 1)
  tab.click("Move to Poppy Slope")
  pass_days(tab, 4)
  expect status(tab) == "Waiting on half rations for the river to fall."
  expect tab.count(css(".reach.flooded")) == 2
  pass_days(tab, 1)
  expect status(tab) == "On the trail, arriving on 15 May."
  pass_days(tab, 1)
  expect tab.is_visible("Both fords are behind you.") and tab.count(css(".depth")) == 0
}

fn figure(tab: BrowserTab, card: Str, name: Str) -> Text? {
  tab.texts(css("{card} dd"))[try tab.texts(css("{card} dt")).find(name)]
}

test "a meadow's card still shows its vigor after the first meal" {
  tab = open_tab("/")
  pass_days(tab, 1)
  expect figure(tab, ".here", "Vigor") == "100%"
}

test "through a whole climb, both cards show their own meadow's vigor, whatever its state" {
  set_time_limit(120s)
  vigors = [40, 55, 70, 85, 100, 61, 97]
  tab = open_old_save_in(3, vigors: vigors)
  for day in 0..100 {
    if day % 14 == 13 { tab.press("m") }
    for card in [".here", ".next"] {
      title = tab.texts(css("{card} h2")).first() else continue
      camp = Camp.all.first_where(it => it.title == title) else panic("there's no {title}")
      expect figure(tab, card, "Vigor") == "{vigors[Int(camp)]}%"
    }

    pass_days(tab, 1)
  }
}

test "the cards follow the herd to its next camp, and the forecast stops at the season's end" {
  set_time_limit(120s)
  tab = open_tab("/")
  expect tab.texts(css(".outlook strong")) == ["An easy walk of 2 days"]
  play(tab, "", until: "13 April")
  tab.click("Move to Juniper Bank")
  expect tab.texts(css(".here .eyebrow, .here h2")) == ["Behind you", "Home Fields"]
  play(tab, "", until: "15 April")
  expect tab.texts(css(".here .eyebrow, .here h2")) == ["This camp", "Juniper Bank"]
  play(tab, "", until: "27 July")
  expect tab.texts(css(".here .growth")) == ["Gone coarse"]
  expect figure(tab, ".here", "Goodness") == "25%"
  expect tab.texts(css(".outlook small")) == ["Today", "28 Jul", "29 Jul"]
  play(tab, "", until: "29 July")
  expect tab.texts(css(".outlook small")) == ["Today"]
}
