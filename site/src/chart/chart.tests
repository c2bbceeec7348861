import test_tabs { BrowserTab, css, open_tab }

import ../rules/grandmother
import ../rules/mountain { full_vigor }
import ../testing/playing { pass_days, play }

with test_tabs

test "the chart follows a herd that leaves the best grass for a snowfield" {
  tab = open_tab("/")
  expect tab.is_visible("Your season will be charted here")
  pass_days(tab, 1)
  tab.click("Move to Juniper Bank")
  pass_days(tab, 3)

  // The bottom row's middle is at 78, and the next is at 66. The herd ate on one day of the four.
  expect tab.attribute(css(".herd-line"), "points") == "0,78 1,78 1,78 2,72 2,72 3,66 3,66 4,66"
  expect tab.attribute(css(".best-line"), "points") == "0,78 1,78 1,78 2,78 2,78 3,78 3,78 4,78"
  expect tab.attribute(css(".herd-meals"), "d") == "M0 100V0h1V100h1V100h1V100h1V100Z"
  expect tab.attribute(css(".best-meals"), "d") == "M0 100V0h1V0h1V0h1V0h1V100Z"
  expect tab.texts(css(".chart h2")) == ["25% of the best grazing"]

  // The valley is green, and the top is white.
  expect tab.attribute(css(`.route rect[x="3"][y="72"]`), "fill") == "hsl(106 52% 62%)"
  expect tab.attribute(css(`.route rect[x="3"][y="0"]`), "fill") == "hsl(208 50% 92%)"
}

// The height of the middle of the row that the chart labels with this name.
fn row_middle(tab: BrowserTab, name: Str) -> Int {
  row = tab.texts(css(".names span")).find(name) else panic("there's no row for {name}")
  12 * row + 6
}

fn line_points(tab: BrowserTab, selector: Str) -> List<Text> {
  points = tab.attribute(css(selector), "points") else panic("there's no {selector}")
  points.split(' ').list().map(point => "{point}")
}

test "the chart of a whole climb agrees with what the star and the cards showed each day" {
  set_time_limit(120s)
  tab = open_tab("/")
  var best_points = List<Text>(), camp_points = List<Text>()
  for day, entry in grandmother.herd_for(1, full_vigor).diary {
    if entry.stage == :walking(day) { tab.click(css(".orders button")) }
    best_y = row_middle(tab, tab.texts(css(".signpost.best"))[0].replace("★ ", ""))
    best_points += ["{day},{best_y}", "{day + 1},{best_y}"]
    if tab.is_visible("This camp") {
      camp_y = row_middle(tab, tab.texts(css(".here h2"))[0])
      camp_points += ["{day},{camp_y}", "{day + 1},{camp_y}"]
    }

    pass_days(tab, 1)
  }

  expect line_points(tab, ".best-line") == best_points

  // The six walks take ten days, and the last of them rises 4 units a day from 13 July.
  herd_points = line_points(tab, ".herd-line")
  expect camp_points.size == 2 * 110 and camp_points.all(point => herd_points.has(point))
  expect herd_points[2 * 103..2 * 106]
    == ["103,18", "104,14", "104,14", "105,10", "105,10", "106,6"]
  expect line_points(tab, ".rival-line") == herd_points

  // A day keeps the color that it had then. The top is white until its grass shows, on 9 July.
  expect tab.count(css(`.route rect[y="0"][fill="hsl(208 50% 92%)"]`)) == 99
}

test "the chart marks each calf's thirty days, and how each has turned out" {
  set_time_limit(120s)
  tab = open_tab("/")
  expect tab.texts(css(".milk div")) == ["Dawa", "Pema", "Nyima", "Tashi"]
  expect tab.attribute(css(".milk div", text: "Dawa"), "aria-label")
    == "Dawa is on milk from 10 April to 9 May"

  plot = tab.bounding_box(css(".meals"))
  days = tab.bounding_boxes(css(".milk div")).map(mark => {
    ((120.0 * (mark.x - plot.x) / plot.width).round(), (120.0 * mark.width / plot.width).round())
  })

  expect days == [(9.0, 30.0), (30.0, 30.0), (48.0, 30.0), (58.0, 30.0)]
  play(tab, "13 April, 24 April", until: "20 May")
  expect tab.texts(css(".milk .is-strong")) == ["Dawa"]
}
