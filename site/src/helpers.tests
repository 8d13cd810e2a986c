// What the page tests share.
import json
import test_tabs { BrowserTab, css, open_blank_tab, wait }
import ./rules/diary { Diary }
import ./rules/habits { Habits }
import ./rules/other { Plan }

// Opens garden 7, after these seasons. Every frame draws the whole patch, so the tests run few.
pub fn open_game(
  seasons: List<Habits> = [],
  has_touch: Bool = false,
  browser: Str = "tab",
  other: Plan? = none,
) -> BrowserTab {
  tab = open_blank_tab(browser: browser)
  if has_touch { tab.add_touch_screen() }
  tab.set_frame_rate(2)
  tab.store(:local, "garden", json.encode(Diary { number: 7, seasons, other }))
  tab.visit("/")
  if other is not none { let_it_grow() }
  tab
}

pub fn saved_diary(tab: BrowserTab) -> Diary {
  json.decode<Diary>(tab.stored(:local, "garden") else "")
}

pub fn saved_seasons(tab: BrowserTab) -> List<Habits> { saved_diary(tab).seasons }

// The figures under the picture: all the seeds, the four fates, and those that are still held.
pub fn counts(tab: BrowserTab) -> List<Int> { tab.texts(css(".count dd")).map(number) }

pub fn number(text: Str) -> Int { text.replace(",", "").to_int() else panic("not a number") }
pub fn news(tab: BrowserTab) -> Text { tab.texts(css(".news")).join("") }
pub fn heading(tab: BrowserTab) -> Text { tab.texts(css(".panel h2")).join("") }

// Takes the scene's step, without waiting for it to play out.
pub fn take_step(tab: BrowserTab) {
  tab.click(css("#proceed"))
  if tab.is_visible("Skip ahead") { tab.click("Skip ahead") }
}

pub fn play_season(tab: BrowserTab) {
  for _ in 0..4 { take_step(tab) }
}

// Waits for as long as the other patch could take to catch up.
pub fn let_it_grow() { wait(1500ms) }

// Sets up or changes the other patch by its controls.
pub fn set_up(tab: BrowserTab, parting: Int, habits: Habits) {
  if tab.is_visible("Grow another patch") { tab.click("Grow another patch") }
  tab.type("Parts from yours at", if parting == 0 { "Wild" } else { "Season {parting}" })
  tab.type("Its harvest day", "{habits.day}")
  tab.click(if habits.tool == :beat { "Beat it" } else { "Cut it" })
  tab.type("Its swirl", "{habits.swirl}")
  tab.type("Its depth", "{habits.depth}")
  let_it_grow()
}
