// A player reads a meadow's state from its picture, so these read the picture back.
import test_tabs { BrowserTab, css, open_tab }

import ../rules/grandmother
import ../rules/mountain { full_vigor }
import ../rules/season { Season }
import ../testing/playing { pass_days }
import ../testing/saves { open_old_save_in }
import ./geometry { y_of }

with test_tabs

fn attribute_of(tab: BrowserTab, selector: Str, name: Str) -> Text {
  tab.attribute(css(selector), name) else panic("{selector} has no {name}")
}

// Each tuft or scar starts with a move of the pen. Marks that coincide look like one.
fn marks(tab: BrowserTab, camp: Camp, kind: Str) -> Int {
  path = attribute_of(tab, ".pasture.{camp.name} .{kind}", "d")
  Set.of(path.split('M').list()[1..].map(mark => "{mark}")).size
}

fn number_after(text: Str, label: Str) -> F64 {
  rest = text.cut_text(label).1 else panic("there's no {label} in {text}")
  rest.replace("px", "").cut(';').0.trim().to_float() else panic("there's no number in {text}")
}

// How much of the meadow's area is white, as a percentage.
fn snow_cover(tab: BrowserTab, camp: Camp) -> Int {
  scale = number_after(attribute_of(tab, ".pasture.{camp.name} .drift", "style"), "scale:")
  (100.0 * scale * scale).round().to_int() else panic("that isn't a scale")
}

fn camps_where(tab: BrowserTab, selector: Str) -> List<Camp> {
  Camp.all.filter(camp => tab.count(css(".pasture.{camp.name}{selector}")) == 1)
}

test "on the first of April, the valley has tufts and every other meadow is buried" {
  tab = open_tab("/")

  // Home Fields has 6,500 mouthfuls, which is 16 tufts and a bit.
  expect Camp.all.map(camp => marks(tab, camp, "tufts")) == [17, 0, 0, 0, 0, 0, 0]
  expect Camp.all.map(camp => snow_cover(tab, camp)) == [0, 100, 100, 100, 100, 100, 100]
  expect Camp.all.map(camp => marks(tab, camp, "scars")) == [0, 0, 0, 0, 0, 0, 0]
  expect camps_where(tab, ".buried") == Camp.all[1..]

  // Nine days later, 9,200 of its 18,200 mouthfuls are left.
  pass_days(tab, 9)
  expect marks(tab, :home, "tufts") == 23
}

test "each day of overgrazing leaves a scar, up to twenty, on that meadow alone" {
  tab = open_tab("/")

  // The 19th meal makes 19,400 mouthfuls eaten of 29,120, and the 20th makes 20,440 of 30,108.
  pass_days(tab, 19)
  expect marks(tab, :home, "scars") == 0
  pass_days(tab, 1)
  expect marks(tab, :home, "scars") == 1
  pass_days(tab, 5)
  expect Camp.all.map(camp => marks(tab, camp, "scars")) == [6, 0, 0, 0, 0, 0, 0]
  pass_days(tab, 20)
  expect marks(tab, :home, "scars") == 20
}

test "a meadow starts the year scarred just when it's short of vigor" {
  // A single day of overgrazing leaves 97%.
  tab = open_old_save_in(2, vigors: [40, 100, 97, 55, 99, 96, 95])
  expect Camp.all.map(camp => marks(tab, camp, "scars")) == [15, 0, 1, 12, 1, 1, 2]
}

fn expect_picture_of(tab: BrowserTab, season: Season) {
  for camp in Camp.all {
    meadow = season.mountain.meadow(camp)
    expect marks(tab, camp, "tufts") == min(60, (meadow.grown - meadow.eaten + 399) / 400)
    expect marks(tab, camp, "scars") == min(20, meadow.overgrazed_days)
    expect snow_cover(tab, camp) == min(100, (100 * meadow.snow + 45) / 90)

    // The great sheet of snow reaches down past a snowy meadow on its own side of the river.
    flank = if camp is :birch | :marmot | :raven { "shady" } else { "sunny" }
    snow_edge = number_after(attribute_of(tab, ".snow.{flank}-flank", "style"), "translate: 0px ")
    if meadow.snow > 0 { expect snow_edge > y_of(camp.height) }
    if Camp.all[..=Int(camp)].all(lower => season.mountain.meadow(lower).snow == 0) {
      expect snow_edge < y_of(camp.height)
    }
  }

  expect camps_where(tab, ".buried")
    == Camp.all.filter(camp => season.mountain.meadow(camp).snow >= 90)
  expect camps_where(tab, " .flowers.open")
    == Camp.all.filter(camp => 5 <= season.mountain.meadow(camp).age <= 25)
  expect camps_where(tab, ".best") == [season.mountain.best_camp()]
}

test "every meadow's tufts, snow and scars follow its state through a whole climb" {
  set_time_limit(4m)
  tab = open_tab("/")
  var season = Season(1, full_vigor)
  for day, entry in grandmother.herd_for(1, full_vigor).diary {
    if entry.stage == :walking(day) {
      tab.click(css(".orders button"))
      season.move_on()
    }

    pass_days(tab, 1)
    season.pass_day()
    expect_picture_of(tab, season)
  }

  expect tab.is_visible("You've matched Grandmother's score")
}
