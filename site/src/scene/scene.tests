import test_tabs { BrowserTab, css, open_tab, wait }

import ../rules/route { leg_from }
import ../testing/playing { hurry_to_juniper, pass_days }

with test_tabs

// How many signs show, but are cut by the picture's edge.
fn signs_cut(tab: BrowserTab) -> Int {
  frame = tab.bounding_box(css(".scene"))
  tab.bounding_boxes(css(".signpost, .ford-marker")).count(sign => {
    sign.overlaps(frame) and (sign.x < frame.x or sign.x + sign.width > frame.x + frame.width)
  })
}

test "on a phone, with the herd at Juniper Bank, no sign is cut" {
  set_time_limit(120s)
  tab = open_tab("/")
  tab.resize(390, 800)
  hurry_to_juniper(tab)
  wait(2s)
  expect signs_cut(tab) == 0
}

test "at any width and any camp, each sign is whole or not shown, even as the picture slides" {
  set_time_limit(4m)
  width = each(320, 390, 639, 640)
  tab = open_tab("/")
  tab.resize(width, 800)
  tab.set_frame_rate(4)
  for camp in Camp.all {
    for _ in 0..5 {
      expect signs_cut(tab) == 0
      wait(300ms)
    }

    // The signs that the player is choosing between always show, and a wide picture has them all.
    signs = tab.texts(css(".signpost")).map(sign => sign.replace("★ ", ""))
    expect signs.has(camp.title)
    if width >= 640 {
      expect signs.size == 7 and tab.texts(css(".ford-marker")).size == 2
    }

    leg = leg_from(camp) else break
    expect signs.has(leg.to.title)
    if leg.ford is not none {
      depth = tab.texts(css(".depth"))[0]
      expect tab.texts(css(".ford-marker")).any(marker => marker.ends_with(" {depth} cm"))
    }

    tab.click(css(".orders button"))
    while tab.texts(css(".here h2")) == [camp.title] { pass_days(tab, 1) }
  }
}
