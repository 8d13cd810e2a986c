import test_tabs { css, wait }
import ./helpers {
  counts, heading, let_it_grow, open_game, other_status, saved_diary, set_up, take_step,
}
import ./rules/diary { Diary }
import ./rules/samples { beating, century, first_saved_diary, ruinous }

with test_tabs

test "it parts at Wild or any pressed specimen but the last" {
  set_time_limit(120s)
  (seasons, last) = each((9, 0), (20, 20), (100, 90))
  tab = open_game(seasons: century[..seasons])
  tab.click("Grow another patch")
  expect tab.texts(css("#other-parting option"))
    == ["Wild"] + List.filled_by(last / 10, i => "Season {10 * i + 10}")
}

test "it can be changed while it catches up, and says when it has, or that it died out" {
  set_time_limit(120s)
  tab = open_game(seasons: century[..30])
  tab.click("Grow another patch")
  wait(50ms)
  expect other_status(tab) == "It’s catching up with yours…"
  set_up(tab, 0, ruinous)
  expect other_status(tab) == "It died out in season 3, at the sowing, which took its last seed."
  set_up(tab, 20, beating)
  expect other_status(tab) == "It has as many seasons as yours."
  expect saved_diary(tab)
    == Diary { number: 7, seasons: century[..30], other: Plan { parting: 20, habits: beating } }
}

test "setting it up, changing it and removing it leave the season just where it was" {
  set_time_limit(120s)
  tab = open_game(seasons: century[..10])
  tab.click("Cut the stalks")
  tab.click("Skip ahead")
  (before, panel) = (counts(tab), tab.texts(css(".panel")))
  set_up(tab, 0, ruinous)
  expect counts(tab) == before and tab.texts(css(".panel")) == panel
  set_up(tab, 10, Habits { day: 30, tool: :beat, swirl: 0, depth: 0 })
  tab.click("Remove it")
  expect tab.is_visible("Grow another patch") and tab.is_visible("Swirl the tray")
  expect counts(tab) == before and tab.texts(css(".panel")) == panel
  for _ in 0..3 { take_step(tab) }
  expect saved_diary(tab) == Diary { number: 7, seasons: century[..11] }
  expect counts(tab)[0] == saved_diary(tab).replay().plants.size * 14
}

test "nor do they stop a step that's playing out, or a run of seasons" {
  set_time_limit(120s)
  tab = open_game(seasons: century[..4])
  tab.click("Cut the stalks")
  set_up(tab, 0, beating)
  expect tab.is_visible("Skip ahead")
  wait(3s)
  expect tab.is_visible("Swirl the tray")
  tab.click("Keep these habits through season 10")
  set_up(tab, 0, ruinous)
  wait(2s)
  expect saved_diary(tab).seasons == century[..10] and saved_diary(tab).other?.habits == ruinous
}

test "a new patch discards it, and a save from before there was one has none" {
  set_time_limit(120s)
  tab = open_game(seasons: century[..2], other: Plan { parting: 0, habits: beating })
  tab.click("New patch")
  expect tab.has_text(css("dialog"), "will be gone. So will the other patch.")
  tab.click("Cancel")
  expect tab.is_visible("Remove it")
  tab.click("New patch")
  tab.click("Start again")
  expect tab.is_visible("Grow another patch")
  tab.reload()
  expect heading(tab) == "Season 1 of 100" and tab.is_visible("Grow another patch")
  set_up(tab, 0, beating)
  tab.store(:local, "garden", first_saved_diary)
  expect tab.is_visible("Grow another patch")
  tab.reload()
  expect heading(tab) == "Season 5 of 100" and tab.is_visible("Grow another patch")
}

test "the keyboard sets it up, changes it and removes it, and keeps its place" {
  set_time_limit(120s)
  tab = open_game(seasons: century[..10])
  tab.press_in("Grow another patch", "enter")
  expect tab.is_focused("Parts from yours at")
  for key in ["down", "tab", "home", "tab", "space", "tab", "tab", "end", "tab", "right"] {
    tab.press(key)
  }

  let_it_grow()
  expect saved_diary(tab).other
    == Plan { parting: 10, habits: Habits { day: 1, tool: :beat, swirl: 10, depth: 4 } }
  tab.press_in("Remove it", "enter")
  expect tab.is_focused("Grow another patch")
}
