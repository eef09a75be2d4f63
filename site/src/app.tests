import test_tabs { css, open_tab }

with test_tabs

// The first dial needs 547, 2019 and 3764 mm², and the half disk brings in 87 mm² a degree.
test "the blank brings each station in far too early" {
  tab = open_tab("/")
  expect tab.texts(css(".tag")) == ["K −34°", "B −81°", "W −118°"]
}
