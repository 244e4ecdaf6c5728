import test_tabs { BrowserTab, css, open_blank_tab, open_tab, wait }
import ../page_helpers { news, part_in }

with test_tabs

fn point_to(tab: BrowserTab, selector: Str) { tab.point_at(css(selector), 8, 6) }

// Opens the first example, and holds the part from one socket over another.
fn carry(from: Str, to: Str) -> BrowserTab {
  tab = open_tab("/")
  tab.resize(1440, 900)
  wait(1s)
  point_to(tab, "[data-seat={from}] .body")
  tab.pointer_down()
  point_to(tab, ".socket[data-socket={to}] rect")
  tab
}

test "a dragged part says what it would do, and does it when it's dropped" {
  tab = carry("m2b", "m2c")
  expect news(tab)
    == "It moves to M.2 C. Granary 12 TB is back to full speed. Switches off the empty PCIe 3."
  expect part_in(tab, "m2c") == ""
  tab.pointer_up()
  expect part_in(tab, "m2c") == "Gazelle 2 TB" and tab.count(css(".lifted, .outline")) == 0
}

test "a part that's dropped on a covered socket goes back" {
  tab = carry("slot4", "slot2")
  tab.pointer_up()
  expect news(tab) == "Pigeon 7 can't go there. Orca 80 covers PCIe 2."
  expect part_in(tab, "slot4") == "Pigeon 7" and tab.is_disabled("Undo")
}

test "a part that's let go outside the drawing goes back" {
  tab = carry("m2b", "m2c")
  point_to(tab, "h1")
  tab.pointer_up()
  expect tab.count(css(".lifted")) == 0 and tab.is_disabled("Undo")
}

test "Escape or Delete ends a drag" {
  tab = carry("m2b", "m2c")
  expect tab.count(css(".lifted")) == 1
  tab.press(each("escape", "delete"))
  expect tab.count(css(".lifted")) == 0
  tab.pointer_up()
  expect part_in(tab, "m2c") == ""
}

test "a part can be moved by two clicks, and each target has the color of its outcome" {
  tab = open_tab("/")
  tab.click(css("[data-seat=slot1]"))
  expect tab.attribute(css("[data-target=slot3]"), "data-tone") == "slow"
  tab.click(css("[data-target=slot3]"))
  expect part_in(tab, "slot3") == "Orca 80" and part_in(tab, "slot2") == "Pigeon 7"
}

test "a finger moves a part by two taps" {
  tab = open_blank_tab()
  tab.add_touch_screen()
  tab.resize(390, 844)
  tab.visit("/")
  tab.tap(css("[data-seat=m2b]"))
  tab.tap(css("[data-target=m2c]"))
  expect part_in(tab, "m2c") == "Gazelle 2 TB"
}
