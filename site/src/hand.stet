// The pointer's part in setting each habit: dragging the sun or the stick, and circling the tray.
import ./art/land
import ./art/paint { Point, at }
import ./art/soil
import ./play
import ./rules/circling { Circling }
import ./rules/habits { Dial, Habits }
import ./rules/scene { Scene }

// The habit that a drag sets in each scene.
table dial_in(scene: Scene) -> Dial? {
  :field  => :day
  :tray   => :swirl
  :soil   => :depth
  :spring => none
}

// A drag belongs to the pointer that began it.
data Drag {
  pointer: Int,
  habits_before: Habits,
  start: Point,
  last: Point,
  last_time: F64,
  circling: Circling = Circling(),
}

var drag: Drag? = none

pub live is_dragging = @drag is not none

// How far the hand has turned what's in the tray, in radians.
pub var tray_spin = 0.0

// The tray follows the hand a little way.
pub live tray_offset = match @drag {
  some(held) => {
    pull = (held.last - held.start) * 0.25
    pull * min(1.0, 28.0 / max(pull.x.hypot(pull.y), 1.0))
  }
  none => at(0.0, 0.0)
}

// Going on by the keyboard in the middle of a drag ends the drag.
task let_go {
  restart on play.scene, play.is_working

  @drag = none
}

fn point_of(event: PointerEvent) -> Point { at(event.x, event.y) * (paint.width / event.width) }

pub fn press(event: PointerEvent) {
  if event.button != 0 or @drag is not none or play.is_working { return }
  point = point_of(event)
  @drag = Drag {
    pointer: event.id,
    habits_before: play.habits,
    start: point,
    last: point,
    last_time: event.time_stamp,
  }

  move(event)
}

pub fn move(event: PointerEvent) {
  var held = copy @drag else return
  if held.pointer != event.id { return }
  point = point_of(event)
  if dial_in(play.scene) is some(dial) {
    asked: Int? = match dial {
      :day => land.day_at(point.x)
      :swirl => circle(edit held, point, event.time_stamp)
      :depth => soil.depth_at(point.y)
    }

    if asked is some(setting) { play.choose(play.habits.having(dial, setting)) }
  }

  @drag = Drag { ..held, last: point, last_time: event.time_stamp }
}

// Returns the swirl's strength, once the hand has circled enough to give one.
fn circle(edit held: Drag, point: Point, time: F64) -> Int? {
  moved = point - held.last
  held.circling.move(moved.x, moved.y, (time - held.last_time) / 1000.0)
  @tray_spin += moved.x.hypot(moved.y) / 260.0
  held.circling.strength
}

// Letting go of a tray that has been circled finishes the swirl.
pub fn release(event: PointerEvent) {
  held = @drag else return
  if held.pointer != event.id { return }
  @drag = none
  if held.circling.strength is not none { play.proceed() }
}

// The browser has taken the pointer, perhaps to scroll, so the drag wasn't meant.
pub fn cancel(event: PointerEvent) {
  held = @drag else return
  if held.pointer != event.id { return }
  @drag = none
  dial = dial_in(play.scene) else return
  play.choose(play.habits.having(dial, held.habits_before.setting(dial)))
}
