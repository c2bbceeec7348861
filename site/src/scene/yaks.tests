import test_tabs { BrowserTab, css, open_tab, wait }

import ../playing { hurry_to_juniper, pass_days, status }

with test_tabs

// Sends the herd to a ford that's in flood, and counts the calves that touch no other animal.
fn calves_in_the_clear(tab: BrowserTab) -> Int {
  tab.click(css(".orders button"))
  expect status(tab) == "Waiting on half rations for the river to fall."
  wait(2s)
  herd = tab.bounding_boxes(css(".yak"))
  calves = tab.bounding_boxes(css(".yak.calf"))
  calves.count(calf => herd.count(animal => animal.overlaps(calf)) == 1)
}

test "both calves stand clear of the herd at Willow Ford on 8 May" {
  set_time_limit(120s)
  tab = open_tab("/")
  hurry_to_juniper(tab)
  pass_days(tab, 32)
  expect calves_in_the_clear(tab) == 2
}
