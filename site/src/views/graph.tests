import test_tabs { css, open_tab }
import ../helpers { area_at_height, corners, degree_at, graphed_area, number }

with test_tabs

test "the curve of a half disk is nearly a straight line" {
  tab = open_tab("/")
  expect tab.texts(css(".area")) == ["0", "40", "80", "120", "160"]
  expect corners(tab, ".curve").size == 181
  expect degree_at(corners(tab, ".curve")[90].0) == 90.0
  expect graphed_area(tab, 0) == 0.0

  // A quarter disk is 7854 mm², less 10 for its flat sides. One hem adds what the other takes away,
  // but for a corner of 6 by 6.
  expect graphed_area(tab, 90).is_near(7854.0 - 10.0 - 36.0, 2.0)
}

test "a station's ring is at its mark and its overlap, and its dot is where the curve gets there" {
  tab = open_tab("/")
  expect degree_at(number(tab, ".station-beacon .ring", "cx")) == 104.0
  expect area_at_height(tab, number(tab, ".station-beacon .ring", "cy")).is_near(2019.5, 1.0)
  expect degree_at(number(tab, ".station-beacon .landing", "cx")) == 23.0
}
