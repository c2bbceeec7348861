// A reload brings back the spring in progress.
import random
import test_tabs { BrowserTab, css, open_tab, wait }

import ../testing/playing { finish_season, pass_days }
import ../testing/reading { notices, springs, status, today }

with test_tabs

fn at_willow_ford_on_8_may() -> BrowserTab {
  tab = open_tab("/")
  pass_days(tab, 12)
  tab.click("Move to Juniper Bank")
  pass_days(tab, 25)
  tab.click("Move to Birch Hollow")
  tab
}

test "a reload brings back the same morning, paused, with the herd's standing order" {
  tab = at_willow_ford_on_8_may()
  tab.reload()
  expect tab.texts(css(".calendar p")) == ["8 May", "Year 1 · A gentle spring", "Paused"]
  expect not tab.is_visible("Begin the season")
  expect status(tab) == "Waiting on half rations for the river to fall."
  expect tab.texts(css(".ford-marker.unsafe")) == ["✕ 61 cm"]
  expect tab.texts(css(".here dd")) == ["49%", "19,900", "100%", "54%"]
  expect tab.texts(css(".chart h2")) == ["85% of the best grazing"]
}

test "a spring that's reloaded on the trail ends as it would have, and its report stays" {
  set_time_limit(120s)
  tab = at_willow_ford_on_8_may()
  tab.reload()
  pass_days(tab, 6)
  tab.reload()
  expect today(tab) == "14 May" and status(tab) == "On the trail, arriving on 15 May."
  pass_days(tab, 1)
  tab.reload()
  finish_season(tab)
  (screen, route) = (tab.screen(), tab.attribute(css(".herd-line"), "points"))
  tab.reload()
  expect tab.screen() == screen and tab.attribute(css(".herd-line"), "points") == route
  expect tab.texts(css(".score b")) == ["47%", "82%"]
  expect tab.texts(css("tbody tr:nth-child(5) > *")) == ["Birch Hollow", "70,700", "44", "40%"]
  expect springs(tab) == ["Year 1: 47%"]

  tab.click("On to next spring")
  tab.reload()
  expect tab.texts(css(".calendar p")) == ["1 April", "Year 2 · A late, snowy spring"]
  expect tab.is_visible("Begin the season") and notices(tab) == []
}

test "after a reload, the herd is drawn where it is from the first frame" {
  tab = at_willow_ford_on_8_may()
  wait(3s)
  place = tab.attribute(css(".yak.leader"), "transform")
  tab.reload()
  expect tab.attribute(css(".yak.leader"), "transform") == place
}

test "a season that was running comes back paused, and with no welcome even on its first day" {
  tab = open_tab("/")
  tab.click("Begin the season")
  wait(500ms)
  tab.reload()
  wait(5s)
  expect tab.texts(css(".calendar p")) == ["1 April", "Year 1 · A gentle spring", "Paused"]
  expect not tab.is_visible("Begin the season")
}

test "whatever is pressed, a tab that's reloaded shows the same as one that never is" {
  set_time_limit(4m)
  var rng = random.new(each(0..4))
  (tab, steady) = (open_tab("/"), open_tab("/", browser: "other"))
  while not steady.is_disabled("Next day") {
    (choice, days) = (rng.below(5), rng.between(1, 12))
    for one in [tab, steady] {
      match choice {
        0 | 1 => one.press("m")
        2 => for _ in 0..2 { one.press("p") }
        else => for _ in 0..days {
          if one.is_enabled("Next day") { one.click("Next day") }
        }
      }
    }

    tab.reload()
    expect tab.screen() == steady.screen()
    expect tab.attribute(css(".herd-line"), "points")
      == steady.attribute(css(".herd-line"), "points")
  }
}
