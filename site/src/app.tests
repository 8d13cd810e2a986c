import test_tabs { BrowserTab, css, wait }
import ./helpers {
  counts, heading, ledger_rows, news, open_game, open_page, other_habits, saved_diary, take_step,
}
import ./rules/habits { Habits }
import ./rules/other { Plan }
import ./rules/samples { beating, deadly }

with test_tabs

test "README.md's example gives what it says" {
  set_time_limit(120s)
  tab = open_page()
  tab.store(:local, "garden", `{"number":7}`, is_heard: false)
  tab.reload()
  for step in ["Cut the stalks", "Swirl the tray", "Sow the scoop"] {
    tab.click(step)
    wait(5s)
  }

  tab.click("On to next summer")
  tab.click("Seed ledger")
  expect ledger_rows(tab)
    == ["1 | day 18, cut, swirl 5, 3 cm | 1260 | 575 | 178 | 387 | 120 | 91 | 9"]
  tab.click("Keep these habits through season 10")
  wait(5s)
  expect tab.texts(css(".sheet b, .sheet i"))[2..] == ["Tighter heads", "by cutting"]
}

test "every seed is counted in each scene, and the seedlings bear the next crop" {
  tab = open_game()
  for _ in 0..3 {
    expect counts(tab)[0] == 90 * 14 and counts(tab)[1..].sum() == 90 * 14
    take_step(tab)
  }

  expect counts(tab)[1..5].sum() == 90 * 14 and counts(tab)[4..] == [120, 0]
  sprouted = helpers.number(news(tab).cut(' ').0)
  take_step(tab)
  expect heading(tab) == "Season 2 of 100" and counts(tab)[0] == sprouted * 14
}

test "a step that's done can't be changed until next season" {
  tab = open_game()
  take_step(tab)
  expect tab.is_disabled("When to harvest") and tab.is_disabled("Beat with a stick")
  expect not tab.is_disabled("How hard to swirl")
  take_step(tab)
  expect tab.is_disabled("How hard to swirl") and not tab.is_disabled("How deep to sow")
  take_step(tab)
  expect tab.is_disabled("How deep to sow")
  take_step(tab)
  expect not tab.is_disabled("When to harvest")
}

test "a step plays out by itself, and its habit is fixed from the moment it begins" {
  tab = open_game()
  tab.click("Cut the stalks")
  wait(2s)
  expect tab.is_visible("Skip ahead") and tab.is_disabled("When to harvest")
  wait(3s)
  expect tab.is_visible("Swirl the tray")
}

test "a step that's skipped doesn't cut the next one short" {
  tab = open_game()
  tab.click("Cut the stalks")
  wait(3s)
  tab.click("Skip ahead")
  tab.click("Swirl the tray")
  wait(3s)
  expect tab.is_visible("Skip ahead")
  wait(2s)
  expect tab.is_visible("Sow the scoop")
}

test "the page fits a phone, with the picture and the main button on its first screen" {
  tab = open_game(seasons: List.filled(20, Habits {}))
  tab.resize(375, 800)
  expect not tab.overflows_horizontally(css("html"))
  button = tab.bounding_box(css("#proceed"))
  expect button.y + button.height <= 800.0
  tab.click("Seed ledger")
  expect not tab.overflows_horizontally(css("html"))
}

// The page shows the garden and the plan that are in local storage. A test's step ends only once
// any save that it began is over.
fn expect_shows_save(tab: BrowserTab) {
  diary = saved_diary(tab)
  expect heading(tab) == "Season {diary.seasons.size + 1} of 100"
  expect counts(tab)[0] == diary.replay().plants.size * 14
  expect tab.is_visible("Remove it") == (diary.other is not none)
  plan = diary.other else return
  Habits { day, tool, swirl, depth } = copy plan.habits
  expect tab.value("Parts from yours at") == "{plan.parting}"
  expect other_habits(tab) == [
    "day {day}",
    if tool == :beat { "Beat it" } else { "Cut it" },
    "{swirl} of 10",
    "{depth} cm",
  ]
}

fn click_about(tab: BrowserTab) {
  for _ in 0..60 {
    tab.run_random_steps(1)
    expect counts(tab)[1..].sum() == counts(tab)[0]
    expect_shows_save(tab)
  }
}

test "clicking about at random breaks nothing, and leaves nothing unsaved" {
  set_time_limit(180s)
  click_about(open_game(seasons: List.filled(8, Habits {})))
}

test "nor does it with another patch, whether that lives or dies" {
  set_time_limit(180s)
  plan = Plan { parting: 10, habits: each(beating, deadly) }
  click_about(open_game(seasons: List.filled(18, Habits {}), other: plan))
}

test "from swirl 7 up, the advice is that supper is as clean as it can be" {
  set_time_limit(120s)
  (swirl, blown_away, bowls) = each(("7", 244, 8), ("10", 335, 5))
  tab = open_game()
  take_step(tab)
  tab.type("How hard to swirl", "6")
  expect news(tab)
    .ends_with(". A harder swirl gets more husk out of your supper, but the wind takes more seed.")
  tab.type("How hard to swirl", swirl)
  expect news(tab)
    .ends_with(". Your supper is as clean as it can be, and a harder swirl only loses more seed.")
  take_step(tab)
  expect counts(tab)[2] == blown_away and news(tab).contains("makes {bowls} bowls")
}
