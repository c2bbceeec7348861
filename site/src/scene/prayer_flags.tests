import test_tabs { css, wait }

import ../testing/playing { pass_days }
import ../testing/reading { flags_shown }
import ../testing/saves { open_after }

with test_tabs

test "the summit has the flags of the current six alone" {
  expect flags_shown(open_after([4, 4, 4, 4, 4, 1, 2, 0]))
    == (
      ["4 flags", "4 flags", "4 flags", "4 flags", "4 flags", "8 flags", "2 flags", "0 flags"]
        + ["Years 7 to 12: 2 flags in all"],
      2,
    )
}

test "on a phone, every flag is in the picture, wherever it has slid to" {
  set_time_limit(120s)
  tab = open_after([4, 4, 4, 4, 4, 4, 4, 4, 4, 4, 4])
  tab.resize(360, 740)
  tab.set_frame_rate(4)
  for camp in ["Home Fields", "Juniper Bank", "Birch Hollow"] {
    while tab.texts(css(".here h2")) != [camp] { pass_days(tab, 1) }
    wait(2s)
    (frame, flags) = (tab.bounding_box(css(".scene")), tab.bounding_boxes(css(".prayer-flag")))
    expect flags.size == 20
    expect flags.all(flag => frame.x <= flag.x and flag.x + flag.width <= frame.x + frame.width)
    tab.press("m")
  }
}
