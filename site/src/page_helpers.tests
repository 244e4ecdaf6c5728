import test_tabs { BrowserTab, open_blank_tab }

// Opens the page with this build saved in the browser.
pub fn open_build(code: Str) -> BrowserTab {
  tab = open_blank_tab()
  tab.store(:local, "build", code)
  tab.visit("/")
  tab
}
