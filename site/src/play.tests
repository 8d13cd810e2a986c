import test_tabs { css, wait }
import ./helpers { counts, heading, news, open_game, take_step }

with test_tabs

test "a new patch asks first, and lasts through a reload" {
  tab = open_game(seasons: [Habits {}])
  tab.click("New patch")
  tab.click("Cancel")
  expect heading(tab) == "Season 2 of 100"
  tab.click("New patch")
  tab.click("Start again")
  expect heading(tab) == "Season 1 of 100"
  before = counts(tab)
  tab.reload()
  expect heading(tab) == "Season 1 of 100" and counts(tab) == before
}

test "the seasons don't go on behind the question about a new patch" {
  set_time_limit(120s)
  tab = open_game()
  tab.click("Keep these habits through season 10")
  tab.click("New patch")
  wait(2s)
  expect tab.has_text(css("dialog"), "its 1 season of")
  tab.click("Cancel")
  expect heading(tab) == "Season 2 of 100"
}

test "keeping the habits stops at the next pressing, and gives what playing by hand would" {
  tab = open_game(seasons: List.filled(7, Habits {}))
  take_step(tab)
  tab.click("Keep these habits through season 10")
  wait(3s)
  expect heading(tab) == "Season 11 of 100"
  expect tab.is_visible("Keep these habits through season 20")
  by_hand = Diary { number: 7, seasons: List.filled(10, Habits {}) }.replay()
  expect counts(tab)[0] == by_hand.plants.size * 14
}

test "the seasons can be stopped, and a habit changed as they go by" {
  tab = open_game()
  tab.click("Keep these habits through season 10")
  tab.click("Beat with a stick")
  wait(500ms)
  expect tab.is_disabled("Beat the heads")
  tab.click("Stop here")
  wait(2s)
  expect heading(tab) == "Season 3 of 100"
  tab.reload()
  expect tab.is_visible("Beat the heads")
}

test "habits that would kill the patch stop the seasons, and that one can be tried again" {
  tab = open_game()
  tab.type("When to harvest", "1")
  tab.type("How hard to swirl", "10")
  tab.type("How deep to sow", "8")
  tab.click("Keep these habits through season 10")
  wait(3s)
  expect news(tab).starts_with("Nothing came up.") and tab.is_disabled(css("#repeat"))
  failed = heading(tab)
  tab.click("Try this season again")
  expect heading(tab) == failed and not tab.is_disabled("When to harvest")
}

test "a new patch doesn't go on with the old one's run of seasons" {
  tab = open_game()
  tab.click("Keep these habits through season 10")
  tab.click("New patch")
  tab.click("Start again")
  wait(2s)
  expect heading(tab) == "Season 1 of 100"
}

test "a drag can't change a habit once its step has begun, and the ledger has what was watched" {
  set_time_limit(120s)
  tab = open_game()
  tab.point_at(css("#stage"), tab.bounding_box(css("#stage")).width - 5.0, 100.0)
  tab.pointer_down()
  tab.press_in(css("#proceed"), "enter")
  tab.point_at(css("#stage"), 5.0, 100.0)
  tab.pointer_up()
  tab.click("Skip ahead")
  tab.type("How hard to swirl", "2")
  take_step(tab)
  tab.type("How deep to sow", "1")
  take_step(tab)
  watched = counts(tab)
  take_step(tab)
  tab.click("Seed ledger")
  cells = tab.texts(css(".ledger tbody tr > *"))
  expect cells[1] == "day 30, cut, swirl 2, 1 cm"
    and cells[2..7].map(helpers.number) == watched[..5]
}
