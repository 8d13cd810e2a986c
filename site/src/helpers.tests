// What the page tests share.
import json
import test_tabs { BrowserTab, css, open_blank_tab, wait }
import ./rules/diary { Diary }
import ./rules/habits { Habits }
import ./rules/other { Plan }

// Every frame draws the whole patch, so the tests run few.
fn blank_tab(browser: Str = "tab") -> BrowserTab {
  tab = open_blank_tab(browser: browser)
  tab.set_frame_rate(2)
  tab
}

// Opens a tab on whatever is saved already, if anything is.
pub fn open_page() -> BrowserTab {
  tab = blank_tab()
  tab.visit("/")
  tab
}

// Opens a garden after these seasons.
pub fn open_game(
  garden: u32 = 7,
  seasons: List<Habits> = [],
  has_touch: Bool = false,
  browser: Str = "tab",
  other: Plan? = none,
) -> BrowserTab {
  tab = blank_tab(browser)
  if has_touch { tab.add_touch_screen() }
  store_diary(tab, Diary { number: garden, seasons, other })
  tab.visit("/")
  if other is not none { let_it_grow() }
  tab
}

// Saves a diary as another tab would.
pub fn store_diary(tab: BrowserTab, diary: Diary, is_heard: Bool = true) {
  tab.store(:local, "garden", json.encode(diary), is_heard)
}

pub fn saved_diary(tab: BrowserTab) -> Diary {
  json.decode<Diary>(tab.stored(:local, "garden") else "")
}

pub fn saved_seasons(tab: BrowserTab) -> List<Habits> { saved_diary(tab).seasons }

// The figures under the picture: all the seeds, the four fates, and those that are still held.
pub fn counts(tab: BrowserTab) -> List<Int> { tab.texts(css(".count dd")).map(number) }

pub fn number(text: Str) -> Int { text.replace(",", "").to_int() else panic("not a number") }
pub fn news(tab: BrowserTab) -> Text { tab.texts(css(".news")).join("") }
pub fn heading(tab: BrowserTab) -> Text { tab.texts(css(".panel h2")).join("") }
pub fn notebook_title(tab: BrowserTab) -> Text { tab.texts(css(".notebook h2"))[0] }
pub fn other_status(tab: BrowserTab) -> Text { tab.texts(css(".setup [role=status]")).join("") }

// The other patch's day, tool, swirl and depth, as its controls show them.
pub fn other_habits(tab: BrowserTab) -> List<Text> {
  tab.texts(css(".setup b, .setup [aria-pressed=true]"))
}

// The rows that the seed ledger is showing.
pub fn ledger_rows(tab: BrowserTab) -> List<Text> {
  tab.texts(css(".ledger tbody tr > *")).chunks(9).map(cells => cells.join(" | "))
}

// The pixel of the picture that's at this place in the stage's own units.
pub fn on_stage(tab: BrowserTab, x: F64, y: F64) -> (F64, F64) {
  scale = tab.bounding_box(css("#stage")).width / 960.0
  (x * scale, y * scale)
}

// Takes the scene's step, without waiting for it to play out.
pub fn take_step(tab: BrowserTab) {
  tab.click(css("#proceed"))
  if tab.is_visible("Skip ahead") { tab.click("Skip ahead") }
}

pub fn play_season(tab: BrowserTab) {
  for _ in 0..4 { take_step(tab) }
}

// Plays one season by starting a run of them and stopping it, which takes fewer clicks.
pub fn skip_season(tab: BrowserTab) {
  tab.click(css("#repeat"))
  if tab.is_visible("Stop here") { tab.click("Stop here") }
}

// Waits for as long as the other patch could take to catch up.
pub fn let_it_grow() { wait(1500ms) }

// Sets up or changes the other patch by its controls.
pub fn set_up(tab: BrowserTab, parting: Int, habits: Habits) {
  if tab.is_visible("Grow another patch") { tab.click("Grow another patch") }
  tab.type("Parts from yours at", if parting == 0 { "Wild" } else { "Season {parting}" })
  tab.type("Its harvest day", "{habits.day}")
  tab.click(if habits.tool == :beat { "Beat it" } else { "Cut it" })
  tab.type("Its swirl", "{habits.swirl}")
  tab.type("Its depth", "{habits.depth}")
  let_it_grow()
}
