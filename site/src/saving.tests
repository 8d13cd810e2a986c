import test_tabs { BrowserTab, css, wait }
import ./helpers {
  counts, heading, ledger_rows, open_game, open_page, other_habits, other_status, play_season,
  saved_diary, saved_seasons, set_up, skip_season, store_diary, take_step,
}
import ./rules/habits { Habits }
import ./rules/other { Plan }
import ./rules/samples { beating, century, first_saved_diary, ruinous }

with test_tabs

// Opening the save.

test "a reload keeps the garden and the habits, and begins the unfinished season again" {
  tab = open_game()
  tab.type("How deep to sow", "6")
  play_season(tab)
  before = counts(tab)
  take_step(tab)
  tab.reload()
  expect heading(tab) == "Season 2 of 100" and counts(tab) == before
  expect tab.value("How deep to sow") == "6" and tab.is_visible("Cut the stalks")
}

// The rules' own tests run as native code, and this checks the code that the browser runs.
// diary.tests says what to do if it fails.
test "a garden that the first version saved has the ledger that it had then" {
  tab = open_game()
  tab.store(:local, "garden", first_saved_diary)
  tab.reload()
  tab.click("Seed ledger")
  expect ledger_rows(tab) == [
    "4 | day 21, beat, swirl 2, 2 cm | 630 | 189 | 32 | 297 | 112 | 98 | 3",
    "3 | day 30, cut, swirl 10, 8 cm | 1372 | 1018 | 223 | 11 | 120 | 45 | 0",
    "2 | day 9, beat, swirl 0, 0 cm | 1386 | 34 | 0 | 1248 | 104 | 98 | 2",
    "1 | day 18, cut, swirl 5, 3 cm | 1260 | 586 | 159 | 395 | 120 | 99 | 9",
  ]
}

test "a save that can't be read gives a wild patch" {
  tab = open_game(seasons: [Habits {}])
  tab.store(:local, "garden", `{"number":7,"seasons":[{"day":99}]}`)
  tab.reload()
  expect heading(tab) == "Season 1 of 100"
}

test "the other patch lasts through a reload, even on a first visit, until it's removed" {
  set_time_limit(120s)
  tab = open_page()
  wild = counts(tab)
  set_up(tab, 0, Habits { day: 9, tool: :beat, swirl: 2, depth: 7 })
  tab.reload()
  expect counts(tab) == wild and tab.value("When to harvest") == "18"
  expect other_habits(tab) == ["day 9", "Beat it", "2 of 10", "7 cm"]
  tab.click("Remove it")
  tab.reload()
  expect counts(tab) == wild and tab.is_visible("Grow another patch")
}

test "a saved parting that the garden hasn't reached gives no other patch" {
  tab = open_game(seasons: century[..3], other: Plan { parting: 10, habits: beating })
  expect heading(tab) == "Season 4 of 100" and tab.is_visible("Grow another patch")
}

// Saves that the browser refuses, or that have gone.

test "a season that couldn't be saved is kept on the page, and saved with the next" {
  set_time_limit(120s)
  tab = open_game(seasons: [Habits {}])
  tab.set_storage_full(true)
  play_season(tab)
  expect heading(tab) == "Season 3 of 100" and tab.screen().contains("saved")
  tab.set_storage_full(false)
  play_season(tab)
  tab.reload()
  expect heading(tab) == "Season 4 of 100"
}

test "changing the other patch doesn't lose a season that couldn't be saved" {
  set_time_limit(120s)
  tab = open_game(seasons: century[..1])
  tab.set_storage_full(true)
  play_season(tab)
  set_up(tab, 0, beating)
  expect heading(tab) == "Season 3 of 100" and tab.is_visible("Remove it")
  tab.set_storage_full(false)
  tab.click("Cut it")
  expect saved_diary(tab).seasons == century[..2]
}

test "a save that another tab removes gives a wild patch, and doesn't come back" {
  set_time_limit(120s)
  tab = open_game(seasons: century[..2])
  play_season(tab)
  tab.store(:local, "garden", none)
  expect heading(tab) == "Season 1 of 100"
  tab.reload()
  expect heading(tab) == "Season 1 of 100"
  play_season(tab)
  expect saved_seasons(tab) == century[..1]
}

test "a save that's spoiled gives a wild patch too, and its text is kept" {
  set_time_limit(120s)
  tab = open_game(seasons: century[..2])
  play_season(tab)
  tab.store(:local, "garden", "spoiled", is_heard: each(true, false))
  tab.reload()
  expect heading(tab) == "Season 1 of 100"
  play_season(tab)
  expect saved_seasons(tab) == century[..1] and tab.stored(:local, "garden.unread") == "spoiled"
}

test "changing the other patch doesn't lose the garden to a save that was quietly cleared or spoiled" {
  set_time_limit(120s)
  tab = open_game(seasons: century[..4], other: Plan { parting: 0, habits: beating })
  tab.store(:local, "garden", each(none, some("spoiled")), is_heard: false)
  tab.click("Cut it")
  expect heading(tab) == "Season 5 of 100" and saved_diary(tab).seasons == century[..4]
}

// Several tabs.

test "a season that's played in another tab takes over, even in the middle of a step" {
  tab = open_game()
  take_step(tab)
  tab.click("Swirl the tray")
  tab.store(:local, "garden", `{"number":7,"seasons":[{"tool":"beat"},{"tool":"beat"}]}`)
  wait(5s)
  expect heading(tab) == "Season 3 of 100" and tab.is_visible("Beat the heads")
}

test "agreeing to lose one patch doesn't erase another that was grown meanwhile" {
  set_time_limit(120s)
  tab = open_game(seasons: [Habits {}])
  tab.click("New patch")
  other = Diary { number: 9, seasons: List.filled(30, Habits {}) }
  store_diary(tab, other, is_heard: each(true, false))
  tab.click("Start again")
  expect saved_diary(tab) == other
  expect tab.has_text(css("dialog"), "its 30 seasons")
  tab.click("Start again")
  expect heading(tab) == "Season 1 of 100"
}

test "two tabs that run at once end up with the one garden that's saved" {
  set_time_limit(120s)
  first = open_game()
  second = open_page()
  first.click("Keep these habits through season 10")
  second.click("Beat with a stick")
  second.click("Keep these habits through season 10")
  wait(5s)
  diary = saved_diary(first)
  expect diary.seasons.size == 10
    and diary.seasons[0].tool == :cut
    and diary.seasons[9].tool == :beat
  expect heading(first) == "Season 11 of 100" and heading(second) == "Season 11 of 100"
  expect counts(first) == counts(second) and counts(first)[0] == diary.replay().plants.size * 14
}

test "what's done with the other patch in one tab shows in another, whose season goes on" {
  set_time_limit(120s)
  playing = open_game(seasons: century[..3])
  choosing = open_page()
  take_step(playing)
  playing.type("How hard to swirl", "9")
  set_up(choosing, 0, ruinous)
  expect other_status(playing).starts_with("It died out in season 3")
  choosing.click("Remove it")
  expect playing.is_visible("Grow another patch")
  expect playing.is_visible("Swirl the tray") and playing.value("How hard to swirl") == "9"

  // And it's changed there while the seasons go by here.
  playing.click("Keep these habits through season 10")
  set_up(choosing, 0, beating)
  wait(3s)
  expect heading(playing) == "Season 11 of 100" and heading(choosing) == "Season 11 of 100"
  expect saved_diary(playing).other?.habits == beating
}

test "changing the other patch in another tab doesn't lose a season that this one couldn't save" {
  set_time_limit(120s)
  tab = open_game(seasons: century[..1], other: Plan { parting: 0, habits: beating })
  tab.set_storage_full(true)
  play_season(tab)
  tab.set_storage_full(false)
  store_diary(tab, Diary { number: 7, seasons: century[..1] })
  expect heading(tab) == "Season 3 of 100"
}

test "changing the other patch doesn't undo seasons that another tab saved, even if this one hadn't heard" {
  set_time_limit(120s)
  tab = open_game(seasons: century[..1], other: Plan { parting: 0, habits: beating })
  store_diary(tab, Diary { ..saved_diary(tab), seasons: century[..4] }, is_heard: false)
  expect heading(tab) == "Season 2 of 100"
  tab.click("Cut it")
  expect heading(tab) == "Season 5 of 100"
  expect saved_diary(tab)
    == Diary { number: 7, seasons: century[..4], other: Plan { parting: 0, habits: century[0] } }
}

test "a tab that once couldn't save leaves the seasons that another saves later" {
  set_time_limit(120s)
  first = open_game(seasons: [Habits {}, Habits {}])
  first.set_storage_full(true)
  first.click("Beat with a stick")
  play_season(first)
  first.set_storage_full(false)
  second = open_page()
  for pressing in [10, 20] {
    second.click("Keep these habits through season {pressing}")
    wait(4s)
  }

  if each(true, false) {
    first.click("Grow another patch")
    expect saved_seasons(first) == List.filled(20, Habits {})
    expect heading(first) == "Season 21 of 100" and first.is_visible("Remove it")
  } else {
    play_season(first)
    expect saved_seasons(first) == List.filled(21, Habits {})
  }
}

type Doing = nothing | season | plan | new_patch

const my_plan = Plan { parting: 0, habits: Habits {} }

// Plays one season with the starting habits, or sets up or removes the other patch. Returns the
// diary with that change.
fn do_here(tab: BrowserTab, doing: Doing, diary: Diary) -> Diary {
  if doing == :season {
    skip_season(tab)
    Diary { ..diary, seasons: diary.seasons + [Habits {}] }
  } else if tab.is_visible("Remove it") {
    tab.click("Remove it")
    Diary { ..diary, other: none }
  } else {
    tab.click("Grow another patch")
    Diary { ..diary, other: my_plan }
  }
}

test "another tab's seasons or new patch always win, and otherwise unsaved seasons are kept" {
  set_time_limit(240s)
  (refused, last) = (each(Doing.nothing, Doing.season, Doing.plan), each(Doing.season, Doing.plan))
  tab = open_game()
  var number: u32 = 10
  for elsewhere in Doing.all {
    for is_heard in [true, false] {
      number += 2
      start = Diary { number, seasons: [Habits {}] }
      store_diary(tab, start)

      // This tab does something that can't be saved.
      tab.set_storage_full(true)
      var mine = if refused == :nothing { copy start } else { do_here(tab, refused, start) }
      tab.set_storage_full(false)

      // Then another tab saves.
      theirs = match elsewhere {
        :nothing => copy start
        :season => Diary { ..start, seasons: [Habits {}, beating, Habits {}] }
        :plan => Diary { ..start, other: Plan { parting: 0, habits: Habits { day: 9 } } }
        :new_patch => Diary { number: number + 1 }
      }

      if elsewhere != :nothing { store_diary(tab, theirs, is_heard) }
      has_lost = elsewhere is :season | :new_patch
      if has_lost { mine.seasons = theirs.seasons }
      if refused != :plan or elsewhere == :new_patch { mine.other = theirs.other }
      mine.number = theirs.number

      // And this tab does something that can. A season is in vain if it follows one that has lost.
      var expected = do_here(tab, last, mine)
      if has_lost and not is_heard { expected.seasons = theirs.seasons }
      expect (elsewhere, is_heard, saved_diary(tab)) == (elsewhere, is_heard, expected)
      expect heading(tab) == "Season {expected.seasons.size + 1} of 100"
      expect tab.is_visible("Remove it") == (expected.other is not none)
    }
  }
}
