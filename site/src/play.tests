import test_tabs { wait }
import ./helpers { counts, heading, open_game, play_season, take_step }

with test_tabs

test "a reload keeps the garden and the habits, and begins the unfinished season again" {
  tab = open_game()
  tab.type("How deep to sow", "6")
  play_season(tab)
  before = counts(tab)
  take_step(tab)
  tab.reload()
  expect heading(tab) == "Season 2 of 100" and counts(tab) == before
  expect tab.value("How deep to sow") == "6" and tab.is_visible("Cut the stalks")
}

test "a season that's played in another tab takes over, even in the middle of a step" {
  tab = open_game()
  take_step(tab)
  tab.click("Swirl the tray")
  tab.store(:local, "garden", `{"number":7,"seasons":[{"tool":"beat"},{"tool":"beat"}]}`)
  wait(5s)
  expect heading(tab) == "Season 3 of 100" and tab.is_visible("Beat the heads")
}

test "a save that can't be read gives a wild patch" {
  tab = open_game(seasons: [Habits {}])
  tab.store(:local, "garden", `{"number":7,"seasons":[{"day":99}]}`)
  tab.reload()
  expect heading(tab) == "Season 1 of 100"
}

test "a new patch asks first, and lasts through a reload" {
  tab = open_game(seasons: [Habits {}])
  tab.click("New patch")
  tab.click("Cancel")
  expect heading(tab) == "Season 2 of 100"
  tab.click("New patch")
  tab.click("Start again")
  expect heading(tab) == "Season 1 of 100"
  before = counts(tab)
  tab.reload()
  expect heading(tab) == "Season 1 of 100" and counts(tab) == before
}
