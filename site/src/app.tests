import test_tabs { css }
import ./page_helpers { open_build }

with test_tabs

test "a saved build that breaks a rule gives way to the first example" {
  tab = open_build("cottage.harbor.dynamo_hare.1.m2a_hare.2.m2a")
  expect tab.count(css(".part")) == 9
}
