// The canvas: its frame loop, and the pointer's part in setting each habit.
import browser
import ./art/field
import ./art/land
import ./art/paint { Pen, Point }
import ./art/shot { Shot }
import ./play
import ./rules/habits { Habits }

// Before this day of the summer, the plants are still growing up.
const spring_day = -8.0
const days_a_second = 20.0

var day = spring_day
var seconds = 0.0
var held_pointer: Int? = none

fn animate(canvas: HTMLCanvasElement) {
  pen = canvas.get_context("2d") else return
  var last_frame = await Window.next_frame()
  loop {
    now = await Window.next_frame()
    pass_time((now - last_frame) / 1000.0)
    last_frame = now
    fit_to_screen(canvas, pen)
    draw(pen)
  }
}

fn pass_time(elapsed: F64) {
  is_still = play.prefers_stillness()
  if not is_still { @seconds += elapsed }

  // The picture catches up at once if the harvest begins before the sun has arrived.
  reach = if is_still or play.is_working { F64.infinity() } else { days_a_second * elapsed }
  @day = F64(play.habits.day).clamp(@day - reach, @day + reach)
}

fn fit_to_screen(canvas: HTMLCanvasElement, pen: Pen) {
  (window_width, _) = Window.size()
  scale = min(min(F64(window_width) / paint.width, 1.0) * window.device_pixel_ratio, 2.0)
  pixels = (paint.width * scale).ceil().to_int_clamped(1, 4000)
  if canvas.width != pixels {
    canvas.width = pixels
    canvas.height = (paint.height * scale).to_int_clamped(1, 4000)
  }

  pen.set_transform(scale, 0, 0, scale, 0, 0)
  pen.line_cap = :round
}

fn draw(pen: Pen) {
  shot = Shot {
    plants: play.garden.plants,
    outcomes: play.outcomes,
    habits: play.habits,
    season: play.season,
    day: @day,
    progress: play.progress else 0.0,
    seconds: @seconds,
  }

  field.draw(pen, shot)
}

fn point_of(event: PointerEvent) -> Point {
  paint.at(event.x, event.y) * (paint.width / event.width)
}

fn press(event: PointerEvent) {
  if event.button != 0 or @held_pointer is not none { return }
  @held_pointer = event.id
  drag(event)
}

fn drag(event: PointerEvent) {
  if @held_pointer != event.id { return }
  play.choose(Habits { ..play.habits, day: land.day_at(point_of(event).x) })
}

fn release(event: PointerEvent) {
  if @held_pointer == event.id { @held_pointer = none }
}

pub view Picture() {
  <canvas
    id="stage"
    width="960"
    height="500"
    role="img"
    aria-label="The patch in summer"
    on.mount={await animate(element)}
    on.pointerdown={press(event)}
    on.pointermove={drag(event)}
    on.pointerup={release(event)}
    on.pointercancel={release(event)}
  ></canvas>
}
