import test_tabs { BrowserTab, css, open_tab, wait }

import ../playing { hurry_to_juniper }

with test_tabs

// How many signs show, but are cut by the picture's edge.
fn signs_cut(tab: BrowserTab) -> Int {
  frame = tab.bounding_box(css(".scene"))
  tab.bounding_boxes(css(".signpost, .ford-marker")).count(sign => {
    sign.overlaps(frame) and (sign.x < frame.x or sign.x + sign.width > frame.x + frame.width)
  })
}

test "on a phone, with the herd at Juniper Bank, no sign is cut" {
  set_time_limit(120s)
  tab = open_tab("/")
  tab.resize(390, 800)
  hurry_to_juniper(tab)
  wait(2s)
  expect signs_cut(tab) == 0
}
