// What the page tests share.
import test_tabs { BrowserTab, css, open_blank_tab }

// Every frame draws the whole patch, so the tests run few of them.
pub fn open_game() -> BrowserTab {
  tab = open_blank_tab()
  tab.set_frame_rate(2)
  tab.visit("/")
  tab
}

// The figures under the picture: all the seeds, the four fates, and those that are still held.
pub fn counts(tab: BrowserTab) -> List<Int> { tab.texts(css(".count dd")).map(number) }

pub fn number(text: Str) -> Int { text.replace(",", "").to_int() else panic("not a number") }
pub fn news(tab: BrowserTab) -> Text { tab.texts(css(".news")).join("") }
pub fn heading(tab: BrowserTab) -> Text { tab.texts(css(".panel h2")).join("") }

// Takes the scene's step, without waiting for it to play out.
pub fn proceed(tab: BrowserTab) {
  tab.click(css("#proceed"))
  if tab.is_visible("Skip ahead") { tab.click("Skip ahead") }
}
