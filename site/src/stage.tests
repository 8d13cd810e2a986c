import test_tabs { BrowserTab, TestColor, css, wait }
import ./helpers { counts, on_stage, open_game, take_step }
import ./rules/habits { Habits }
import ./rules/samples { deadly }

with test_tabs

// The color at a place that's given in the stage's own units.
fn color(tab: BrowserTab, x: F64, y: F64) -> TestColor {
  (across, down) = on_stage(tab, x, y)
  tab.color_at(css("#stage"), across, down)
}

// How many of twelve places along a line have a color that passes the test.
fn along(tab: BrowserTab, y: F64, passes: fn(TestColor) -> Bool) -> Int {
  List.filled_by(12, i => color(tab, 230.0 + 57.0 * F64(i), y)).count(passes)
}

const sunlight = TestColor { r: 255, g: 243, b: 196, a: 255 }
const furrow = TestColor { r: 220, g: 194, b: 151, a: 255 }

test "the sun stands at the chosen day" {
  tab = open_game()
  tab.type("When to harvest", "30")
  wait(3s)
  expect color(tab, 870.0, 150.0) == sunlight and color(tab, 90.0, 150.0) != sunlight
  tab.type("When to harvest", "1")
  wait(3s)
  expect color(tab, 870.0, 150.0) != sunlight and color(tab, 90.0, 150.0) == sunlight
}

test "the furrow is as deep as the habit says" {
  tab = open_game()
  take_step(tab)
  take_step(tab)
  tab.type("How deep to sow", "6")
  wait(1s)

  // The surface is at 215, and a centimeter is 28.
  expect color(tab, 500.0, 215.0 + 5.0 * 28.0) == furrow
  expect color(tab, 500.0, 215.0 + 7.0 * 28.0) != furrow
}

test "the furrow holds the seeds that were scooped, evenly spaced, and no others" {
  set_time_limit(120s)

  // The early harvest doesn't fill the scoop, and the other leaves some for supper.
  (harvest_day, is_full) = each(("4", false), ("18", true))
  tab = open_game()
  tab.type("When to harvest", harvest_day)
  tab.type("How deep to sow", "6")
  take_step(tab)
  take_step(tab)
  wait(1s)
  scooped = counts(tab)[5]
  expect scooped >= 12 and (scooped == 120) == is_full

  // Every third seed lies higher than the rest, in a row that starts at 166 and is 753 long.
  (spacing, height) = (753.0 / F64(scooped), 215.0 + 6.0 * 28.0 - 6.0)
  for seed in 0..12 by 3 {
    x = 166.0 + spacing * (F64(seed) + 0.5)
    expect color(tab, x, height) != furrow and color(tab, x + 1.5 * spacing, height) == furrow
  }
}

test "a step that's skipped partway leaves the next scene at its start" {
  set_time_limit(120s)
  tab = open_game()
  tab.type("How deep to sow", "6")
  take_step(tab)
  tab.click("Swirl the tray")
  wait(2s)
  tab.click("Skip ahead")
  wait(1s)
  expect color(tab, 500.0, 215.0 + 5.0 * 28.0) == furrow
}

test "spring is green only if something came up" {
  set_time_limit(120s)
  (habits, has_come_up) = each((Habits {}, true), (deadly, false))
  tab = open_game(seasons: [habits])
  for _ in 0..3 { take_step(tab) }
  wait(1s)
  expect tab.is_visible("On to next summer") == has_come_up
  expect (along(tab, 185.0, leaf => leaf.g > leaf.r + 30 and leaf.b < 80) > 0) == has_come_up
}

test "for someone who asks for less motion, a step is over at once" {
  tab = open_game()
  tab.set_reduced_motion(true)
  tab.click("Cut the stalks")
  expect tab.is_visible("Swirl the tray")
}
