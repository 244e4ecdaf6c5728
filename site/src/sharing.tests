import test_tabs { css, open_tab }
import ./page_helpers { open_example, part_in }

with test_tabs

test "a link opens the same build in another browser, and a reload keeps later changes" {
  tab = open_example(:out_of_plugs)
  tab.click("Share")
  friend = open_tab(tab.copied() else panic("nothing was copied"), browser: "friend")
  expect friend.texts(css(".entry")) == tab.texts(css(".entry"))
  friend.click("Add Gazelle 2 TB")
  friend.reload()
  expect part_in(friend, "m2b") == "Gazelle 2 TB" and not friend.is_visible("Keep mine")
}

test "a link asks before it replaces a saved build" {
  tab = open_example(:sensible)
  tab.visit("/?build=thimble.islet.spark_hare.1.m2a")
  (answer, drive) = each(("Keep mine", "Gazelle 2 TB"), ("Open it", "Hare 1 TB"))
  tab.click(answer)
  expect part_in(tab, "m2a") == drive
}

test "a link that gives one socket to two parts is turned down" {
  tab = open_tab("/?build=thimble.islet.spark_hare.1.m2a_hare.2.m2a")
  expect tab.is_visible("That link's build couldn't be read, so nothing has changed.")
  expect part_in(tab, "m2a") == "Cheetah 4 TB"
}
