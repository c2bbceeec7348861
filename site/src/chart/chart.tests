import test_tabs { css, open_tab }

import ../playing { pass_days }

with test_tabs

test "the chart follows a herd that leaves the best grass for a snowfield" {
  tab = open_tab("/")
  expect tab.is_visible("Your season will be charted here")
  pass_days(tab, 1)
  tab.click("Move to Juniper Bank")
  pass_days(tab, 3)

  // The bottom row's middle is at 78, and the next is at 66. The herd ate on one day of the four.
  expect tab.attribute(css(".herd-line"), "points") == "0,78 1,78 1,78 2,72 2,72 3,66 3,66 4,66"
  expect tab.attribute(css(".best-line"), "points") == "0,78 1,78 1,78 2,78 2,78 3,78 3,78 4,78"
  expect tab.attribute(css(".herd-meals"), "d") == "M0 100V0h1V100h1V100h1V100h1V100Z"
  expect tab.attribute(css(".best-meals"), "d") == "M0 100V0h1V0h1V0h1V0h1V100Z"
  expect tab.texts(css(".chart h2")) == ["25% of the best grazing"]

  // The valley is green, and the top is white.
  expect tab.attribute(css(`.route rect[x="3"][y="72"]`), "fill") == "hsl(106 52% 62%)"
  expect tab.attribute(css(`.route rect[x="3"][y="0"]`), "fill") == "hsl(208 50% 92%)"
}
