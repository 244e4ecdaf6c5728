// What more than one file of page tests does on the page, or reads from it.
import test_tabs { BrowserTab, css, open_blank_tab }
import ./rules/build_code
import ./rules/examples { Example }

// Opens the page with this build saved in the browser.
pub fn open_build(code: Str) -> BrowserTab {
  tab = open_blank_tab()
  tab.store(:local, "build", code)
  tab.visit("/")
  tab
}

pub fn open_example(example: Example) -> BrowserTab {
  open_build(build_code.write(example.build()))
}

pub fn news(tab: BrowserTab) -> Text { tab.texts(css(".news")).join("") }

pub fn part_in(tab: BrowserTab, seat: Str) -> Text {
  tab.texts(css("[data-seat={seat}] .name")).join(", ")
}

// What a screen reader says of the part in a seat.
pub fn label_of(tab: BrowserTab, seat: Str) -> Text? {
  tab.attribute(css("[data-seat={seat}]"), "aria-label")
}

pub fn remove_from(tab: BrowserTab, seat: Str) {
  tab.press_in(css("[data-seat={seat}]"), "enter")
  tab.press("delete")
}

// The heading of each notice in the checkup.
pub fn headlines(tab: BrowserTab) -> List<Text> { tab.texts(css(".finding h3")) }

pub fn offered_moves(tab: BrowserTab) -> List<Text> { tab.texts(css(".fix")) }
pub fn list_warnings(tab: BrowserTab) -> List<Text> { tab.texts(css(".entry em")) }
pub fn total_shown(tab: BrowserTab) -> Text { tab.texts(css(".total b")).join("") }

// The sentences above the plans, or in place of them.
pub fn plan_summary(tab: BrowserTab) -> Text { tab.texts(css(".planner .summary")).join("") }

pub const no_plan = "There's no plan that makes all of these parts work together."
