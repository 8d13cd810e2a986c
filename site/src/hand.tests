import math { tau }
import test_tabs { BoundingBox, BrowserTab, css, wait }
import ./helpers { counts, on_stage, open_game, saved_seasons, take_step }

with test_tabs

type Pointer = mouse | finger

// These take a place in the stage's own units.
fn Pointer.press(self, tab: BrowserTab, x: F64, y: F64) {
  (across, down) = on_stage(tab, x, y)
  if self == :finger { return tab.finger_down(css("#stage"), across, down) }
  tab.point_at(css("#stage"), across, down)
  tab.pointer_down()
}

// `slip` is how many pixels it goes wide of the place.
fn Pointer.move(self, tab: BrowserTab, x: F64, y: F64, slip: F64 = 0.0) {
  (across, down) = on_stage(tab, x, y)
  match self {
    :mouse => tab.point_at(css("#stage"), across + slip, down)
    :finger => tab.finger_move(css("#stage"), across + slip, down)
  }
}

fn Pointer.lift(self, tab: BrowserTab) {
  if self == :finger { tab.finger_up() } else { tab.pointer_up() }
}

// The tray is circled by a hexagon whose sides are 120 long. Its corners are counted clockwise.
fn Pointer.move_to_corner(self, tab: BrowserTab, corner: Int, slip: F64 = 0.0) {
  angle = F64(corner) * tau / 6.0
  @move(tab, 490.0 + 120.0 * angle.cos(), 238.0 + 120.0 * angle.sin(), slip)
}

// Presses at corner 0 and goes round, the other way if `way` is −1.
fn Pointer.go_round(self, tab: BrowserTab, sides: Int, time_a_side: Duration, way: Int = 1) {
  @press(tab, 610.0, 238.0)
  for corner in 1..=sides {
    wait(time_a_side)
    @move_to_corner(tab, way * corner)
  }
}

const mouse = Pointer.mouse
const finger = Pointer.finger

test "dragging the sun sets the day, until it's let go" {
  tab = open_game()
  mouse.press(tab, 90.0, 100.0)
  expect tab.value("When to harvest") == "1"
  mouse.move(tab, 332.0, 100.0)
  expect tab.value("When to harvest") == "10"
  mouse.move(tab, 950.0, 100.0)
  tab.pointer_up()
  mouse.move(tab, 332.0, 100.0)
  expect tab.value("When to harvest") == "30"
}

test "circling faster swirls harder, and letting go finishes the swirl" {
  set_time_limit(120s)
  (time_a_side, strength) = each((350ms, "2"), (100ms, "7"))
  tab = open_game()
  take_step(tab)
  mouse.go_round(tab, 8, time_a_side)
  expect tab.value("How hard to swirl") == strength and tab.is_visible("Swirl the tray")
  tab.pointer_up()
  wait(5s)
  expect tab.is_visible("Sow the scoop") and tab.value("How hard to swirl") == strength
}

test "a nudge of the tray does nothing" {
  tab = open_game()
  take_step(tab)
  mouse.go_round(tab, 2, 50ms)
  tab.pointer_up()
  expect tab.is_visible("Swirl the tray") and tab.value("How hard to swirl") == "5"
}

test "a swirl that's finished by the keyboard isn't finished again by letting go" {
  tab = open_game()
  take_step(tab)
  mouse.go_round(tab, 8, 100ms)
  tab.press_in(css("#proceed"), "enter")
  tab.pointer_up()
  expect tab.is_visible("Skip ahead")
}

test "dragging the stick sets the depth, but not once the seed is up" {
  tab = open_game()
  take_step(tab)
  take_step(tab)
  mouse.press(tab, 112.0, 100.0)
  expect tab.value("How deep to sow") == "0"
  mouse.move(tab, 112.0, 385.0)
  tab.pointer_up()
  expect tab.value("How deep to sow") == "6"
  take_step(tab)
  mouse.press(tab, 112.0, 240.0)
  tab.pointer_up()
  expect tab.value("How deep to sow") == "6"
}

// What each slider that can be moved holds.
fn sliders(tab: BrowserTab) -> List<Text> {
  ["day", "swirl", "depth"]
    .map(id => css("input#{id}:enabled"))
    .filter(slider => tab.count(slider) > 0)
    .map(slider => tab.value(slider))
}

test "wherever the picture can be dragged, there's a slider that moves with it" {
  set_time_limit(240s)
  (seasons, steps) = each((0, 0), (0, 1), (0, 2), (0, 3), (100, 0))
  tab = open_game(seasons: List.filled(seasons, Habits {}))
  for _ in 0..steps { take_step(tab) }
  (screen, before) = (tab.screen(), sliders(tab))
  mouse.go_round(tab, 8, 100ms)
  expect (tab.screen() != screen) == (tab.count(css(".hint")) == 1)
  expect (tab.screen() != screen) == (sliders(tab) != before)
}

test "a second finger is ignored, and a touch that's interrupted changes nothing" {
  tab = open_game(has_touch: true)
  right = tab.bounding_box(css("#stage")).width - 5.0
  tab.finger_down(css("#stage"), right, 100.0)
  tab.finger_down(css("#stage"), 5.0, 100.0, finger: 2)
  expect tab.value("When to harvest") == "30"
  tab.cancel_touch()
  expect tab.value("When to harvest") == "18"
}

test "circling that's interrupted puts the swirl back, and leaves the seed in the tray" {
  set_time_limit(120s)
  tab = open_game(has_touch: true)
  take_step(tab)
  finger.go_round(tab, 8, 100ms)
  expect tab.is_visible("7 of 10")
  tab.cancel_touch()
  wait(5s)
  expect tab.is_visible("5 of 10") and tab.value("How hard to swirl") == "5"
  expect tab.is_visible("Swirl the tray") and counts(tab)[2] == 0
}

test "scrolling from the picture while the seasons go by doesn't harvest on the day that was touched" {
  set_time_limit(120s)
  tab = open_game(has_touch: true)
  tab.click("Keep these habits through season 10")
  tab.finger_down(css("#stage"), 100.0, 300.0)
  wait(500ms)
  tab.finger_move(css("#stage"), 100.0, 100.0)
  tab.finger_up()
  wait(5s)
  expect saved_seasons(tab) == List.filled(10, Habits {})
}

type Meanwhile = nothing | seasons_go_by | tool_changes | depth_changes | swirl_changes

// Returns what's saved and what's shown in the end.
fn after_a_while(steps: Int, meanwhile: Meanwhile, is_touched: Bool) -> (List<Habits>, Text) {
  tab = open_game(seasons: List.filled(7, Habits {}), has_touch: true, browser: "{is_touched}")
  for _ in 0..steps { take_step(tab) }
  if meanwhile == :seasons_go_by { tab.click("Keep these habits through season 10") }
  if is_touched {
    tab.finger_down(css("#stage"), 100.0, 400.0)
    tab.finger_move(css("#stage"), 800.0, 400.0)
  }

  match meanwhile {
    :tool_changes => tab.press_in("Beat with a stick", "enter")
    :swirl_changes => tab.press_in("How hard to swirl", "right")
    :depth_changes => tab.press_in("How deep to sow", "right")
    :nothing | :seasons_go_by => wait(500ms)
  }

  if is_touched { tab.cancel_touch() }
  wait(1500ms)
  (saved_seasons(tab), tab.screen())
}

test "a touch that's interrupted leaves the game as if it had never happened" {
  set_time_limit(240s)
  (steps, meanwhile) = each(
    (0, Meanwhile.seasons_go_by),
    (0, Meanwhile.tool_changes),
    (0, Meanwhile.swirl_changes),
    (1, Meanwhile.depth_changes),
    (2, Meanwhile.nothing),
  )
  expect after_a_while(steps, meanwhile, true) == after_a_while(steps, meanwhile, false)
}

// Gives the screen this size, with the picture in the middle of it or as near as it goes.
fn center_picture(tab: BrowserTab, width: Int, height: Int) {
  tab.resize(width, height)
  picture = tab.bounding_box(css("#stage"))
  tab.scroll_by(css("html"), 0.0, picture.y + (picture.height - F64(height)) / 2.0)
}

fn is_on_screen(box: BoundingBox, height: Int) -> Bool {
  box.y >= 0.0 and box.y + box.height <= F64(height)
}

test "on a phone held sideways, the button to sow is in sight once the tray has been circled" {
  set_time_limit(120s)
  (width, height) = each((844, 390), (915, 330), (667, 320))
  tab = open_game(has_touch: true)
  take_step(tab)
  center_picture(tab, width, height)
  finger.go_round(tab, 8, 100ms)
  tab.finger_up()
  wait(5s)
  expect is_on_screen(tab.bounding_box("Sow the scoop"), height)
  expect tab.value("How deep to sow") == "3"

  finger.press(tab, 112.0, 299.0)
  finger.move(tab, 112.0, 385.0)
  tab.finger_up()
  expect tab.value("How deep to sow") == "6"
  tab.tap("Sow the scoop")
  expect tab.is_visible("Skip ahead")
}

// From square to very wide, on each side of the width at which the panel goes under the picture.
const screens = [
  (390, 390), (568, 280), (667, 390), (667, 480), (844, 390), (960, 600), (960, 700), (961, 330),
  (1280, 390), (1400, 640),
]

test "on any screen, each step has its button in sight, or a quarter of the height to swipe in" {
  set_time_limit(240s)
  tab = open_game(has_touch: true)
  for _ in 0..each(0..4) { take_step(tab) }
  var stuck = List<(Int, Int)>()
  for (width, height) in screens {
    center_picture(tab, width, height)
    has_room = tab.bounding_box(css("#stage")).height <= 0.75 * F64(height)
    if not has_room and not is_on_screen(tab.bounding_box(css("#proceed")), height) {
      stuck.push((width, height))
    }

    expect not tab.overflows_horizontally(css("html"))
  }

  expect stuck == []
}

test "a straight swipe leaves the seed in the tray, and the swirl as it was" {
  set_time_limit(120s)
  tab = open_game(has_touch: true)
  tab.resize(390, 800)
  take_step(tab)

  // The picture is 368 by 191. These go up from its foot, down from its top, and right across.
  (x, y, across, down) =
    each((184.0, 185.0, 0.0, -250.0), (184.0, 5.0, 0.0, 280.0), (3.0, 95.0, 362.0, 0.0))
  tab.finger_down(css("#stage"), x, y)
  tab.finger_move(css("#stage"), x + across, y + down)
  tab.finger_up()
  expect tab.is_visible("Swirl the tray") and tab.value("How hard to swirl") == "5"
  expect counts(tab)[2] == 0
}

test "a finger that circles either way round swirls the tray" {
  set_time_limit(120s)
  tab = open_game(has_touch: true)
  tab.resize(390, 800)
  take_step(tab)
  finger.go_round(tab, 8, 100ms, way: each(1, -1))
  tab.finger_up()
  tab.click("Skip ahead")
  expect tab.value("How hard to swirl") == "7" and counts(tab)[2] == 244
}

test "a pause, and a slip while letting go, leave the strength as it was shown" {
  set_time_limit(120s)
  (pointer, pause, slip) =
    each((mouse, 300ms, 3.0), (mouse, 1s, 1.0), (finger, 1s, 3.0), (finger, 5s, 1.0))
  tab = open_game(has_touch: pointer == finger)
  take_step(tab)
  pointer.go_round(tab, 12, 100ms)
  expect tab.is_visible("7 of 10")
  wait(pause)
  pointer.move_to_corner(tab, 12, slip)
  pointer.lift(tab)
  tab.click("Skip ahead")
  expect tab.is_visible("7 of 10") and counts(tab)[2] == 244
}

test "going on after a pause leaves the strength too, but circling slowly lowers it" {
  set_time_limit(120s)
  tab = open_game()
  take_step(tab)
  mouse.go_round(tab, 12, 100ms)
  wait(1s)
  for corner in 1..=18 {
    wait(if corner <= 6 { 100ms } else { 350ms })
    mouse.move_to_corner(tab, corner)
    if corner <= 6 { expect tab.value("How hard to swirl") == "7" }
  }

  expect tab.is_visible("2 of 10")
  tab.pointer_up()
  tab.click("Skip ahead")
  expect counts(tab)[2] == 81
}
