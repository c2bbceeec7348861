import test_tabs { css, open_tab }

import ../testing/reading { goal }
import ../testing/saves { open_after, open_old_save_in }

with test_tabs

test "the record shows from the first morning, beside the player's flags" {
  expect goal(open_tab("/")) == "You have 0 flags. Grandmother's record is 22."
  expect goal(open_after([1, 0])) == "You have 1 flag. Grandmother's record is 22."
}

test "the record is the same however worn the player's meadows are" {
  (year, record) = each((2, 22), (6, 22), (7, 27), (12, 27))
  expect goal(open_old_save_in(year, vigors: List.filled(7, each(40, 100))))
    == "You have 0 flags. Grandmother's record is {record}."
}

test "the welcome and the help explain the goal" {
  (year, sentence) = each(
    (1, "whole after year 6. Beat Grandmother's record of 22 by then."),
    (6, "each meadow that you leave at 100% vigor. Grandmother's record is 22."),
    (7, "whole after year 12. Beat Grandmother's record of 27 by then."),
  )
  tab = open_old_save_in(year)
  expect tab.has_text(css(".welcome"), sentence)
  tab.click("Help")
  expect tab.has_text(css(".guide"), "a prayer flag for every strong calf")
}
