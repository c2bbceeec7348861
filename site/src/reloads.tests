import test_tabs { BrowserTab, css, open_tab }

import ./playing { pass_days, status }

with test_tabs

fn at_willow_ford_on_8_may() -> BrowserTab {
  tab = open_tab("/")
  pass_days(tab, 12)
  tab.click("Move to Juniper Bank")
  pass_days(tab, 25)
  tab.click("Move to Birch Hollow")
  tab
}

test "a reload brings back the same morning, paused, with the herd's standing order" {
  tab = at_willow_ford_on_8_may()
  tab.reload()
  expect tab.texts(css(".calendar p")) == ["8 May", "Year 1 · A gentle spring", "Paused"]
  expect not tab.is_visible("Begin the season")
  expect status(tab) == "Waiting on half rations for the river to fall."
  expect tab.texts(css(".ford-marker.unsafe")) == ["✕ 61 cm"]
  expect tab.texts(css(".here dd"))[1] == "19,900" and tab.texts(css(".here dd")).has("54%")
  expect tab.texts(css(".chart h2")) == ["85% of the best grazing"]
}

type Stay = Int where 0 <= it <= 12
type Press = move | play_and_pause | days(Stay) | reload
type Presses = List<Press> where it.size <= 10

fn press(tab: BrowserTab, pressed: Press) {
  match pressed {
    :move => tab.press("m")
    :play_and_pause => for _ in 0..2 { tab.press("p") }
    :days(count) => for _ in 0..count { tab.press("n") }
    :reload => tab.reload()
  }
}

test "whatever is pressed, a tab that's reloaded shows the same as one that never is" (
  presses: Presses,
) {
  set_time_limit(120s)
  (tab, steady) = (open_tab("/"), open_tab("/", browser: "other"))
  for pressed in presses + [Press.reload] {
    press(tab, pressed)
    if pressed != :reload { press(steady, pressed) }
    expect tab.screen() == steady.screen()
    expect tab.attribute(css(".herd-line"), "points")
      == steady.attribute(css(".herd-line"), "points")
  }
}
