import test_tabs { open_tab }

import ../playing { goal, open_after, open_year }

with test_tabs

test "the record shows from the first morning, beside the player's flags" {
  expect goal(open_tab("/")) == "You have 0 flags. Grandmother's record is 22."
  expect goal(open_after([1, 0])) == "You have 1 flag. Grandmother's record is 22."
}

test "the record is the same however worn the player's meadows are" {
  (year, record) = each((2, 22), (6, 22), (7, 27), (12, 27))
  expect goal(open_year(year, vigors: List.filled(7, each(40, 100))))
    == "You have 0 flags. Grandmother's record is {record}."
}
