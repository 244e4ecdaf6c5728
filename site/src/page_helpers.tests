import test_tabs { BrowserTab, css, open_blank_tab }
import ./rules/build_code
import ./rules/examples { Example }

// Opens the page with this build saved in the browser.
pub fn open_build(code: Str) -> BrowserTab {
  tab = open_blank_tab()
  tab.store(:local, "build", code)
  tab.visit("/")
  tab
}

pub fn open_example(example: Example) -> BrowserTab {
  open_build(build_code.write(example.build()))
}

pub fn news(tab: BrowserTab) -> Text { tab.texts(css(".news")).join("") }

pub fn part_in(tab: BrowserTab, seat: Str) -> Text {
  tab.texts(css("[data-seat={seat}] .name")).join(", ")
}

pub fn remove_from(tab: BrowserTab, seat: Str) {
  tab.press_in(css("[data-seat={seat}]"), "enter")
  tab.press("delete")
}
