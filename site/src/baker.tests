// What a baker does on the page, and reads from it, for the page tests to share.
import test_tabs { BrowserTab, css, open_tab, wait }

// Gives the worker time to weave.
pub fn settle() { wait(200ms) }

pub fn choose(tab: BrowserTab, button: Str) {
  tab.click(button)
  settle()
}

pub fn open_page() -> BrowserTab {
  tab = open_tab("/")
  settle()
  tab
}

// The number of strips, and of crossings.
pub fn counts(tab: BrowserTab) -> List<Text> { tab.texts(css(".figures dd"))[..2].list() }

pub fn bridges_path(tab: BrowserTab) -> Text {
  tab.attribute(css(".bridges path:first-child"), "d") else panic("no bridges")
}
