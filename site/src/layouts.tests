// How app.css fits the page to each window. What's inside the picture is measured in scene/.
import test_tabs { BoundingBox, BrowserTab, css, open_blank_tab, open_tab, wait }

import ./testing/playing { pass_days, race_to, sparing_sixth }
import ./testing/reading { is_behind, morning, status }
import ./testing/saves { visit_with }

with test_tabs

test "the page fits a phone" {
  tab = open_tab("/")
  tab.resize(360, 740)
  expect not tab.overflows_horizontally(css("html"))
}

test "the five controls fit on one line, and a pause moves none of them" {
  set_time_limit(120s)
  (width, height) = each((320, 640), (360, 740), (520, 800), (1280, 720), (1366, 768))
  is_laptop = width >= 1280

  // A touch screen has larger buttons, and more room between them.
  tab = open_blank_tab()
  if not is_laptop { tab.add_touch_screen() }
  tab.resize(width, height)
  tab.visit("/")
  tab.set_frame_rate(4)
  pass_days(tab, 1)
  buttons = tab.bounding_boxes(css(".controls button"))
  expect buttons.size == 5 and not tab.overflows_horizontally(css("html"))
  expect buttons.all(it => it.y == buttons[0].y and it.x + it.width <= F64(width))

  // On a laptop, they share that line with the title.
  title = tab.bounding_box(css("h1"))
  expect (buttons[0].y < title.y + title.height) == is_laptop
  tab.click("Play")
  expect tab.bounding_boxes(css(".controls button")) == buttons
}

test "on a phone, the date isn't written over the snow of the top meadow" {
  set_time_limit(120s)
  tab = open_tab("/")
  tab.resize(360, 740)
  race_to(tab, :birch)
  wait(2s)
  expect not tab.bounding_box(css(".calendar")).overlaps(tab.bounding_box(css(".pasture.sky")))
}

test "at any width and any camp, the date covers no meadow, and a pause moves no button" {
  set_time_limit(120s)
  tab = open_tab("/")
  tab.resize(each(320, 639, 640, 1280), 800)
  tab.set_frame_rate(4)
  pass_days(tab, 1)
  for days in [2, 1, 2, 1, 1] {
    tab.click(css(".orders button"))
    pass_days(tab, days)
    wait(2s)
    calendar = tab.bounding_box(css(".calendar"))
    expect not tab.bounding_boxes(css(".pasture")).any(meadow => meadow.overlaps(calendar))
  }

  paused_at = tab.bounding_box(css(".orders button"))
  tab.press("p")
  expect tab.bounding_box(css(".orders button")) == paused_at
  expect not tab.overflows_horizontally(css("html"))
}

test "at 1366 by 768, the order button and all the cards fit, even at their tallest" {
  set_time_limit(4m)
  tab = open_tab("/")
  tab.resize(1366, 768)
  race_to(tab, :marmot)
  var has_met_tallest = false, has_met_half_rations = false
  for _ in 0..60 {
    calves = tab.bounding_box(css(".calves"))
    expect calves.y + calves.height <= 768.0 and tab.bounding_box(css(".orders")).y >= 0.0

    // That's with snow on grazed grass, a warning, and a growing calf that holds the herd back.
    has_met_tallest = has_met_tallest
      or [".here dl > :nth-child(5)", ".warning", ".holding .needs"].all(
        it => tab.count(css(it)) > 0
      )

    // A warning of half rations takes a second line.
    if tab.count(css(".holding")) > 0 {
      tab.press("m")
      waiting = tab.bounding_box(css(".calves"))
      expect waiting.y + waiting.height <= 768.0 and not tab.overflows_horizontally(css(".orders"))
      has_met_half_rations = has_met_half_rations or tab.has_text(css(".orders p"), "Half rations")
      tab.press("m")
    }

    tab.press("n")
  }

  expect has_met_tallest and has_met_half_rations
}

data Phone { tab: BrowserTab, width: Int, height: Int }

const screens: List<(Int, Int)> = [(320, 568), (390, 664), (667, 375), (844, 390), (915, 412)]

// Opens the page on a touch screen, with these saves.
fn open_phone(screen: (Int, Int), years: Str? = none, spring: Str? = none) -> Phone {
  (width, height) = screen
  tab = open_blank_tab()
  tab.add_touch_screen()
  tab.resize(width, height)
  visit_with(tab, years: years, spring: spring)
  tab.set_frame_rate(4)
  Phone { tab, width, height }
}

fn holds(outer: BoundingBox, inner: BoundingBox) -> Bool {
  outer.x <= inner.x
    and inner.x + inner.width <= outer.x + outer.width
    and outer.y <= inner.y
    and inner.y + inner.height <= outer.y + outer.height
}

// Which of the things that it takes to play aren't wholly on the screen.
fn Phone.out_of_sight(self) -> List<Text> {
  screen = BoundingBox { x: 0.0, y: 0.0, width: F64(@width), height: F64(@height) }
  parts: List<Text> = [".date", ".play", ".scene", ".yak", ".orders p", ".orders button"]
  parts.filter(part => not @tab.bounding_boxes(css(part)).all(box => holds(screen, box)))
}

test "when a season begins, the date, Pause, the herd and Move are on the screen together" {
  set_time_limit(120s)
  phone = open_phone(screens[each(0..5)])
  phone.tab.tap("Begin the season")
  wait(500ms)
  expect phone.tab.is_visible("Pause") and phone.out_of_sight() == []
}

test "when the next year begins, the date, Pause, the herd and Move are together again" {
  set_time_limit(120s)
  phone = open_phone(screens[each(0..5)], spring: saves.spring("", until: "29 July"))
  for button in ["Next day", "On to next spring", "Begin the season"] { phone.tab.tap(button) }
  wait(500ms)
  expect morning(phone.tab) == "1 April of Year 2"
  expect phone.tab.is_visible("Pause") and phone.out_of_sight() == []
}

// These add the smallest and largest phones, and those on either side of each change of layout.
const more_screens: List<(Int, Int)> = screens
  + [(360, 560), (375, 553), (430, 740), (540, 720), (568, 320), (799, 360), (800, 360), (956, 440)]

test "on any phone, however a season is started and whatever the line says, it's all in sight" {
  set_time_limit(120s)
  screen = more_screens[each(0..more_screens.size)]

  // This morning has the longest line that the herd can have.
  spring = saves.spring("19 April, 17 May, 27 May, 2 June", until: "3 June", year: 6)
  phone = open_phone(screen, years: saves.years(List.filled(5, saves.year(4))), spring: spring)
  expect status(phone.tab).contains("Half rations") and phone.out_of_sight() == []
  expect not phone.tab.overflows_horizontally(css("html, .orders, .controls"))

  for button in ["Begin the season", "Play", "Next day"] {
    phone.tab.store(:local, "spring", none)
    phone.tab.reload()
    phone.tab.tap(button)
    wait(500ms)
    expect phone.out_of_sight() == []
  }
}

test "a window is laid out sideways just if it's under 500 pixels high, and 520 to 999 wide" {
  set_time_limit(120s)
  (width, height, is_sideways) = each(
    (999, 499, true),
    (999, 500, false),
    (1000, 499, false),
    (520, 499, true),
    (519, 499, false),
  )
  tab = open_tab("/")
  tab.resize(width, height)
  tab.click("Next day")
  (scene, chart) = (tab.bounding_box(css(".scene")), tab.bounding_box(css(".chart")))
  heading = tab.bounding_boxes(css("h1, .controls"))
  if is_sideways {
    expect (heading + [chart]).all(box => box.x >= scene.x + scene.width)
  } else {
    expect heading.all(box => box.y + box.height <= scene.y) and chart.y >= scene.y + scene.height
  }
}

test "sideways, the picture stays in sight as the cards scroll, and doesn't cover the chart" {
  set_time_limit(120s)
  tab = open_phone(each((667, 375), (915, 412)), spring: saves.spring("", until: "2 April")).tab
  tab.scroll_by(css(".orders"), 0.0, 2000.0)
  wait(1s)
  (scene, chart) = (tab.bounding_box(css(".scene")), tab.bounding_box(css(".chart")))
  expect scene.y >= 0.0 and chart.y < scene.y + scene.height and not scene.overlaps(chart)
}

test "at 320 pixels wide, the report's buttons and figures are inside their cards" {
  set_time_limit(120s)
  tab = open_phone((320, 568), spring: saves.spring("", until: "29 July")).tab
  tab.tap("Next day")
  expect not tab.overflows_horizontally(css("html"))
  expect tab.bounding_boxes(css(".report > button"))
      .map(it => holds(tab.bounding_box(css(".report")), it))
    == [true, true]

  home_fields = css("tbody tr:last-child > *")
  expect tab.texts(home_fields) == ["Home Fields", "60,840", "101", "40%"]
  expect tab.bounding_boxes(home_fields).all(it => holds(tab.bounding_box(css(".meadows")), it))
}

// Whether nothing beside the picture spills out of its card, is cut off or has to be scrolled to.
fn report_fits(tab: BrowserTab) -> Bool {
  not tab.overflows_horizontally(css("html, .panel, .panel :not(.sr-only)"))
}

test "every kind of report fits a narrow phone, and the column of one that's held sideways" {
  set_time_limit(120s)
  screen = each((320, 568), (344, 700), (360, 740), (844, 390))
  years = saves.years(List.filled(5, each(saves.year(4), saves.old_year())))
  spring = saves.spring(sparing_sixth, until: "29 July", year: 6)
  tab = open_phone(screen, years: years, spring: spring).tab
  tab.tap("Next day")
  expect tab.is_visible(css(".reckoning")) and report_fits(tab)

  // Without the last climb, it's a lower replay.
  for _ in 0..10 { tab.press("b") }
  for _ in 0..10 { tab.press("n") }
  expect tab.is_visible(css(".choice")) and report_fits(tab)
  tab.store(:local, "springs", none)
  expect is_behind(tab) and report_fits(tab)
}
