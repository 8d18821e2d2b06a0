import test_tabs { css, open_tab }
import ./helpers { seated, waiting }

with test_tabs

test "at first, those in one club sit down and those in two wait" {
  tab = open_tab("/")
  expect tab.count(css(".dye")) == 3
  expect seated(tab) == 8 and waiting(tab) == 5
  expect tab.texts(css(".count")) == ["8 of 13 seated"]
  expect tab.texts(css(".queue")) == ["5 waiting for a seat"]
}
