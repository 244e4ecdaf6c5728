import test_tabs { css, open_tab }

test "the watts and the plugs that remain are counted" with test_tabs {
  tab = open_tab("/")
  expect tab.texts(css(".power .figure"))
    == ["{40 + 120 + 15 + 2 * 5 + 340 + 4 + 11 + 7 + 9} of 850 W"]
  expect tab.texts(css(".power .left")) == ["0 of 3 left", "1 of 1 left", "3 of 4 left"]
  expect tab.texts(css(".power small")) == ["Orca 80", "", "Granary 12 TB"]
  expect tab.count(css(".power .taken")) == 4
  expect tab.attribute(css(".gauge div"), "style") == "width: 65%;"
}
