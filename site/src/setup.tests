import test_tabs { BrowserTab, css, wait }
import ./helpers {
  counts, heading, let_it_grow, open_game, open_page, play_season, saved_diary, set_up, store_diary,
  take_step,
}
import ./rules/diary { Diary }
import ./rules/samples { beating, century, first_saved_diary, ruinous }

with test_tabs

fn status_of(tab: BrowserTab) -> Text { tab.texts(css(".setup [role=status]")).join("") }

test "it parts at Wild or any pressed specimen but the last" {
  set_time_limit(120s)
  (seasons, last) = each((9, 0), (20, 20), (100, 90))
  tab = open_game(seasons: century[..seasons])
  tab.click("Grow another patch")
  expect tab.texts(css("#other-parting option"))
    == ["Wild"] + List.filled_by(last / 10, i => "Season {10 * i + 10}")
}

test "it can be changed while it catches up, and says when it has, or that it died out" {
  set_time_limit(120s)
  tab = open_game(seasons: century[..30])
  tab.click("Grow another patch")
  wait(50ms)
  expect status_of(tab) == "It’s catching up with yours…"
  set_up(tab, 0, ruinous)
  expect status_of(tab) == "It died out in season 3, at the sowing, which took its last seed."
  set_up(tab, 20, beating)
  expect status_of(tab) == "It has as many seasons as yours."
  expect saved_diary(tab)
    == Diary { number: 7, seasons: century[..30], other: Plan { parting: 20, habits: beating } }
}

test "setting it up, changing it and removing it leave the season just where it was" {
  set_time_limit(120s)
  tab = open_game(seasons: century[..10])
  tab.click("Cut the stalks")
  tab.click("Skip ahead")
  (before, panel) = (counts(tab), tab.texts(css(".panel")))
  set_up(tab, 0, ruinous)
  expect counts(tab) == before and tab.texts(css(".panel")) == panel
  set_up(tab, 10, Habits { day: 30, tool: :beat, swirl: 0, depth: 0 })
  tab.click("Remove it")
  expect tab.is_visible("Grow another patch") and tab.is_visible("Swirl the tray")
  expect counts(tab) == before and tab.texts(css(".panel")) == panel
  for _ in 0..3 { take_step(tab) }
  expect saved_diary(tab) == Diary { number: 7, seasons: century[..11] }
  expect counts(tab)[0] == saved_diary(tab).replay().plants.size * 14
}

test "nor do they stop a step that's playing out, or a run of seasons" {
  set_time_limit(120s)
  tab = open_game(seasons: century[..4])
  tab.click("Cut the stalks")
  set_up(tab, 0, beating)
  expect tab.is_visible("Skip ahead")
  wait(3s)
  expect tab.is_visible("Swirl the tray")
  tab.click("Keep these habits through season 10")
  set_up(tab, 0, ruinous)
  wait(2s)
  expect saved_diary(tab).seasons == century[..10] and saved_diary(tab).other?.habits == ruinous
}

test "it lasts through a reload, even on a first visit, until it's removed" {
  set_time_limit(120s)
  tab = open_page()
  wild = counts(tab)
  set_up(tab, 0, Habits { day: 9, tool: :beat, swirl: 2, depth: 7 })
  tab.reload()
  expect counts(tab) == wild and tab.value("When to harvest") == "18"
  expect tab.texts(css(".setup b, .setup [aria-pressed=true]"))
    == ["day 9", "Beat it", "2 of 10", "7 cm"]
  tab.click("Remove it")
  tab.reload()
  expect counts(tab) == wild and tab.is_visible("Grow another patch")
}

test "a new patch discards it, and a save from before there was one has none" {
  set_time_limit(120s)
  tab = open_game(seasons: century[..2], other: Plan { parting: 0, habits: beating })
  tab.click("New patch")
  expect tab.has_text(css("dialog"), "will be gone. So will the other patch.")
  tab.click("Cancel")
  expect tab.is_visible("Remove it")
  tab.click("New patch")
  tab.click("Start again")
  expect tab.is_visible("Grow another patch")
  tab.reload()
  expect heading(tab) == "Season 1 of 100" and tab.is_visible("Grow another patch")
  set_up(tab, 0, beating)
  tab.store(:local, "garden", first_saved_diary)
  expect tab.is_visible("Grow another patch")
  tab.reload()
  expect heading(tab) == "Season 5 of 100" and tab.is_visible("Grow another patch")
}

test "a saved parting that the garden hasn't reached gives no other patch" {
  tab = open_game(seasons: century[..3], other: Plan { parting: 10, habits: beating })
  expect heading(tab) == "Season 4 of 100" and tab.is_visible("Grow another patch")
}

test "what's done with it in one tab shows in another, whose season goes on" {
  set_time_limit(120s)
  playing = open_game(seasons: century[..3])
  choosing = open_page()
  take_step(playing)
  playing.type("How hard to swirl", "9")
  set_up(choosing, 0, ruinous)
  expect status_of(playing).starts_with("It died out in season 3")
  choosing.click("Remove it")
  expect playing.is_visible("Grow another patch")
  expect playing.is_visible("Swirl the tray") and playing.value("How hard to swirl") == "9"

  // And it's changed there while the seasons go by here.
  playing.click("Keep these habits through season 10")
  set_up(choosing, 0, beating)
  wait(3s)
  expect heading(playing) == "Season 11 of 100" and heading(choosing) == "Season 11 of 100"
  expect saved_diary(playing).other?.habits == beating
}

test "changing it in another tab doesn't lose a season that this one couldn't save" {
  set_time_limit(120s)
  tab = open_game(seasons: century[..1], other: Plan { parting: 0, habits: beating })
  tab.set_storage_full(true)
  play_season(tab)
  tab.set_storage_full(false)
  store_diary(tab, Diary { number: 7, seasons: century[..1] })
  expect heading(tab) == "Season 3 of 100"
}

test "changing it doesn't undo seasons that another tab saved, even if this one hadn't heard" {
  set_time_limit(120s)
  tab = open_game(seasons: century[..1], other: Plan { parting: 0, habits: beating })
  store_diary(tab, Diary { ..saved_diary(tab), seasons: century[..4] }, is_heard: false)
  expect heading(tab) == "Season 2 of 100"
  tab.click("Cut it")
  expect heading(tab) == "Season 5 of 100"
  expect saved_diary(tab)
    == Diary { number: 7, seasons: century[..4], other: Plan { parting: 0, habits: century[0] } }
}

test "changing it doesn't lose a season that couldn't be saved" {
  set_time_limit(120s)
  tab = open_game(seasons: century[..1])
  tab.set_storage_full(true)
  play_season(tab)
  set_up(tab, 0, beating)
  expect heading(tab) == "Season 3 of 100" and tab.is_visible("Remove it")
  tab.set_storage_full(false)
  tab.click("Cut it")
  expect saved_diary(tab).seasons == century[..2]
}

test "the keyboard sets it up, changes it and removes it, and keeps its place" {
  set_time_limit(120s)
  tab = open_game(seasons: century[..10])
  tab.press_in("Grow another patch", "enter")
  expect tab.is_focused("Parts from yours at")
  for key in ["down", "tab", "home", "tab", "space", "tab", "tab", "end", "tab", "right"] {
    tab.press(key)
  }

  let_it_grow()
  expect saved_diary(tab).other
    == Plan { parting: 10, habits: Habits { day: 1, tool: :beat, swirl: 10, depth: 4 } }
  tab.press_in("Remove it", "enter")
  expect tab.is_focused("Grow another patch")
}

test "changing it doesn't lose the garden to a save that was quietly cleared or spoiled" {
  set_time_limit(120s)
  tab = open_game(seasons: century[..4], other: Plan { parting: 0, habits: beating })
  tab.store(:local, "garden", each(none, some("spoiled")), is_heard: false)
  tab.click("Cut it")
  expect heading(tab) == "Season 5 of 100" and saved_diary(tab).seasons == century[..4]
}
