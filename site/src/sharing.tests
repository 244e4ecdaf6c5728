import test_tabs { BrowserTab, css, open_tab }
import ./page_helpers { open_build, open_example, part_in, total_shown }
import ./rules/build_code
import ./rules/helpers { scattered }

with test_tabs

// Where the tests' browser finds the page.
const origin = "https://page.test"

const sensible = "cottage.harbor.dynamo_blaze.1.cpu_breeze.1.mount.fan1_ledger.1.a2_ledger.2.b2"
  + "_marlin.1.slot1.eight1_gazelle.1.m2a_pigeon.1.slot4"

// A test's tab takes only what follows the site's name. A real one needs all of it.
fn shared_with_friend(tab: BrowserTab) -> BrowserTab {
  tab.click("Share")
  link = tab.copied() else panic("nothing was copied")
  open_tab(link.strip_prefix(origin) else panic("the link names no site"), browser: "friend")
}

test "Share copies the page's whole address, and then the build and nothing else" {
  (address, path) = each(("/", "/"), ("/index.html?from=mail#shopping-list", "/index.html"))
  tab = open_example(:sensible)
  tab.visit(address)
  friend = shared_with_friend(tab)
  expect tab.copied() == "{origin}{path}?build={sensible}"
  expect total_shown(friend) == "$1,326"
}

test "the links of varied builds each open that same build in another browser" {
  set_time_limit(2m)
  code = build_code.write(scattered(u32(each(0..12)), most: 30))
  expect shared_with_friend(open_build(code)).stored(:local, "build") == code
}

test "a link opens the same build in another browser, and a reload keeps later changes" {
  tab = open_example(:out_of_plugs)
  friend = shared_with_friend(tab)
  expect friend.texts(css(".entry")) == tab.texts(css(".entry"))
  friend.click("Add Gazelle 2 TB")
  friend.reload()
  expect part_in(friend, "m2b") == "Gazelle 2 TB" and not friend.is_visible("Keep mine")
}

test "a link asks before it replaces a saved build" {
  tab = open_example(:sensible)
  tab.visit("/?build=thimble.islet.spark_hare.1.m2a")
  (answer, drive) = each(("Keep mine", "Gazelle 2 TB"), ("Open it", "Hare 1 TB"))
  tab.click(answer)
  expect part_in(tab, "m2a") == drive
}

test "a link that gives one socket to two parts is turned down" {
  tab = open_tab("/?build=thimble.islet.spark_hare.1.m2a_hare.2.m2a")
  expect tab.is_visible("That link's build couldn't be read, so nothing has changed.")
  expect part_in(tab, "m2a") == "Cheetah 4 TB"
}
