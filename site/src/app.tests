import test_tabs { css, open_tab }
import ./page_helpers { open_build, part_in }

with test_tabs

test "a saved build that breaks a rule gives way to the first example" {
  tab = open_build("cottage.harbor.dynamo_hare.1.m2a_hare.2.m2a")
  expect tab.count(css(".part")) == 9
}

test "a change can be undone and redone by the keyboard, and outlasts a reload" {
  tab = open_tab("/")
  tab.click("Add Hare 1 TB")
  tab.press("ctrl+z")
  expect part_in(tab, "m2c") == ""
  tab.press("ctrl+shift+z")
  tab.reload()
  expect part_in(tab, "m2c") == "Hare 1 TB"
}

test "two tabs share one build, and neither can undo the other's work" {
  (first, second) = (open_tab("/"), open_tab("/"))
  first.click("Add Hare 1 TB")
  second.click("Add Satchel 2 TB")
  expect first.count(css(".part")) == 11 and second.count(css(".part")) == 11
  expect first.is_disabled("Undo") and not second.is_disabled("Undo")
}
