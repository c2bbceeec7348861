import test_tabs { BrowserTab, css, open_tab, wait }

import ../rules/route { Camp }
import ../testing/playing { hurry_to_juniper, pass_days, race_to }
import ../testing/reading { status }

with test_tabs

// Sends the herd to a ford that's in flood, and counts the calves that touch no other animal.
fn calves_in_the_clear(tab: BrowserTab) -> Int {
  tab.click(css(".orders button"))
  expect status(tab) == "Waiting on half rations for the river to fall."
  wait(2s)
  herd = tab.bounding_boxes(css(".yak"))
  calves = tab.bounding_boxes(css(".yak.calf"))
  calves.count(calf => herd.count(animal => animal.overlaps(calf)) == 1)
}

test "both calves stand clear of the herd at Willow Ford on 8 May" {
  set_time_limit(120s)
  tab = open_tab("/")
  hurry_to_juniper(tab)
  pass_days(tab, 32)
  expect calves_in_the_clear(tab) == 2
}

test "at either ford, however many calves are born, each stands clear of every other animal" {
  set_time_limit(4m)
  tab = open_tab("/")
  tab.set_frame_rate(8)
  race_to(tab, each(Camp.juniper, Camp.marmot))
  var most_seen = 0
  while most_seen < 4 {
    born = tab.count(css(".calves li:not(.unborn)"))
    is_flooded = tab.count(css(".outlook li:first-child .unsafe")) == 1
    if born > most_seen and is_flooded and tab.count(css(".holding")) == 0 {
      expect calves_in_the_clear(tab) == born
      tab.click("Go back to camp")
      most_seen = born
    }

    pass_days(tab, 1)
  }
}
