import test_tabs { BoundingBox, BrowserTab, css, open_blank_tab, wait }

import ./testing/playing { sparing_sixth }
import ./testing/reading { is_behind, morning, status }
import ./testing/saves { visit_with }

with test_tabs

data Phone { tab: BrowserTab, width: Int, height: Int }

const screens: List<(Int, Int)> = [(320, 568), (390, 664), (667, 375), (844, 390), (915, 412)]

// Opens the page on a touch screen, with these saves.
fn open_phone(screen: (Int, Int), years: Str? = none, spring: Str? = none) -> Phone {
  (width, height) = screen
  tab = open_blank_tab()
  tab.add_touch_screen()
  tab.resize(width, height)
  visit_with(tab, years: years, spring: spring)
  tab.set_frame_rate(4)
  Phone { tab, width, height }
}

fn holds(outer: BoundingBox, inner: BoundingBox) -> Bool {
  outer.x <= inner.x
    and inner.x + inner.width <= outer.x + outer.width
    and outer.y <= inner.y
    and inner.y + inner.height <= outer.y + outer.height
}

// Which of the things that it takes to play aren't wholly on the screen.
fn Phone.out_of_sight(self) -> List<Text> {
  screen = BoundingBox { x: 0.0, y: 0.0, width: F64(@width), height: F64(@height) }
  parts: List<Text> = [".date", ".play", ".scene", ".yak", ".orders p", ".orders button"]
  parts.filter(part => not @tab.bounding_boxes(css(part)).all(box => holds(screen, box)))
}

test "when a season begins, the date, Pause, the herd and Move are on the screen together" {
  set_time_limit(120s)
  phone = open_phone(screens[each(0..5)])
  phone.tab.tap("Begin the season")
  wait(500ms)
  expect phone.tab.is_visible("Pause") and phone.out_of_sight() == []
}

test "so they are when the next year begins" {
  set_time_limit(120s)
  phone = open_phone(screens[each(0..5)], spring: saves.spring("", until: "29 July"))
  for button in ["Next day", "On to next spring", "Begin the season"] { phone.tab.tap(button) }
  wait(500ms)
  expect morning(phone.tab) == "1 April of Year 2"
  expect phone.tab.is_visible("Pause") and phone.out_of_sight() == []
}

// These add the smallest and largest phones, and those on either side of each change of layout.
const more_screens: List<(Int, Int)> = screens
  + [(360, 560), (375, 553), (430, 740), (540, 720), (568, 320), (799, 360), (800, 360), (956, 440)]

test "on any phone, however a season is started and whatever the line says, it's all in sight" {
  set_time_limit(120s)
  screen = more_screens[each(0..more_screens.size)]

  // This morning has the longest line that the herd can have.
  spring = saves.spring("19 April, 17 May, 27 May, 2 June", until: "3 June", year: 6)
  phone = open_phone(screen, years: saves.years(List.filled(5, saves.year(4))), spring: spring)
  expect status(phone.tab).contains("Half rations") and phone.out_of_sight() == []
  expect not phone.tab.overflows_horizontally(css("html, .orders, .controls"))

  for button in ["Begin the season", "Play", "Next day"] {
    phone.tab.store(:local, "spring", none)
    phone.tab.reload()
    phone.tab.tap(button)
    wait(500ms)
    expect phone.out_of_sight() == []
  }
}

test "sideways, the picture stays in sight as the cards scroll, and doesn't cover the chart" {
  set_time_limit(120s)
  tab = open_phone(each((667, 375), (915, 412)), spring: saves.spring("", until: "2 April")).tab
  tab.scroll_by(css(".orders"), 0.0, 2000.0)
  wait(1s)
  (scene, chart) = (tab.bounding_box(css(".scene")), tab.bounding_box(css(".chart")))
  expect scene.y >= 0.0 and chart.y < scene.y + scene.height and not scene.overlaps(chart)
}

test "at 320 pixels wide, the report's buttons and figures are inside their cards" {
  set_time_limit(120s)
  tab = open_phone((320, 568), spring: saves.spring("", until: "29 July")).tab
  tab.tap("Next day")
  expect not tab.overflows_horizontally(css("html"))
  expect tab.bounding_boxes(css(".report > button"))
      .map(it => holds(tab.bounding_box(css(".report")), it))
    == [true, true]

  home_fields = css("tbody tr:last-child > *")
  expect tab.texts(home_fields) == ["Home Fields", "60,840", "101", "40%"]
  expect tab.bounding_boxes(home_fields).all(it => holds(tab.bounding_box(css(".meadows")), it))
}

// Whether nothing beside the picture spills out of its card, is cut off or has to be scrolled to.
fn report_fits(tab: BrowserTab) -> Bool {
  not tab.overflows_horizontally(css("html, .panel, .panel :not(.sr-only)"))
}

test "every kind of report fits a narrow phone, and the column of one that's held sideways" {
  set_time_limit(120s)
  screen = each((320, 568), (344, 700), (360, 740), (844, 390))
  years = saves.years(List.filled(5, each(saves.year(4), saves.old_year())))
  spring = saves.spring(sparing_sixth, until: "29 July", year: 6)
  tab = open_phone(screen, years: years, spring: spring).tab
  tab.tap("Next day")
  expect tab.is_visible(css(".reckoning")) and report_fits(tab)

  // Without the last climb, it's a lower replay.
  for _ in 0..10 { tab.press("b") }
  for _ in 0..10 { tab.press("n") }
  expect tab.is_visible(css(".choice")) and report_fits(tab)
  tab.store(:local, "springs", none)
  expect is_behind(tab) and report_fits(tab)
}
