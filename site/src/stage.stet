// The canvas, and its frame loop.
import browser
import ./art/field
import ./art/paint { Pen }
import ./art/shot { Shot }
import ./art/soil
import ./art/tray
import ./hand
import ./play
import ./rules/scene { Scene }

// Before this day of the summer, the plants are still growing up.
const spring_day = -8.0
const days_a_second = 20.0

var day = spring_day
var seconds = 0.0

fn animate(canvas: HTMLCanvasElement) {
  pen = canvas.get_context("2d") else return
  var last_frame = await Window.next_frame()
  loop {
    now = await Window.next_frame()
    pass_time((now - last_frame) / 1000.0)
    last_frame = now
    fit_to_screen(canvas, pen)
    draw(pen)
  }
}

fn pass_time(elapsed: F64) {
  is_still = play.prefers_stillness()
  if not is_still { @seconds += elapsed }

  // The picture catches up at once if the harvest begins before the sun has arrived.
  is_hurried = is_still or play.is_working or play.is_repeating
  reach = if is_hurried { F64.infinity() } else { days_a_second * elapsed }
  @day = if play.scene == :field {
    F64(play.habits.day).clamp(@day - reach, @day + reach)
  } else {
    spring_day
  }
}

fn fit_to_screen(canvas: HTMLCanvasElement, pen: Pen) {
  (window_width, _) = Window.size()
  scale = min(min(F64(window_width) / paint.width, 1.0) * window.device_pixel_ratio, 2.0)
  pixels = (paint.width * scale).ceil().to_int_clamped(1, 4000)
  if canvas.width != pixels {
    canvas.width = pixels
    canvas.height = (paint.height * scale).to_int_clamped(1, 4000)
  }

  pen.set_transform(scale, 0, 0, scale, 0, 0)
  pen.line_cap = :round
}

fn draw(pen: Pen) {
  shot = Shot {
    plants: play.garden.plants,
    outcomes: play.outcomes,
    habits: play.habits,
    season: play.season,
    day: @day,
    progress: play.progress,
    seconds: @seconds,
    tray_offset: hand.tray_offset,
    tray_spin: hand.tray_spin,
  }

  match play.scene {
    :field => field.draw(pen, shot)
    :tray => tray.draw(pen, shot)
    :soil => soil.draw(pen, shot)
    :spring => soil.draw(pen, Shot { ..shot, progress: 1.0 })
  }
}

table describe(scene: Scene) -> Str {
  :field  => "The gardener beside her patch of grass"
  :tray   => "A winnowing tray of seed and husks"
  :soil   => "A cut through the soil, with a digging stick in it"
  :spring => "A cut through the soil in spring"
}

live hint = if play.is_working or play.is_repeating {
  none
} else if play.garden.is_finished() {
  some("Drag the sun, and see how much still falls")
} else {
  gesture(play.scene)
}

table gesture(scene: Scene) -> Str? {
  :field  => "Drag the sun to choose your day"
  :tray   => "Drag the tray in circles, then let go"
  :soil   => "Drag the stick up or down"
  :spring => none
}

pub view Picture() {
  <div class="picture">
    <canvas
      id="stage"
      class="in-{play.scene.name}"
      width="960"
      height="500"
      role="img"
      aria-label={describe(play.scene)}
      on.mount={await animate(element)}
      on.pointerdown={hand.press(event)}
      on.pointermove={hand.move(event)}
      on.pointerup={hand.release(event)}
      on.pointercancel={hand.cancel(event)}
    ></canvas>
    if @hint is some(words) { <p class="hint">{words}</p> }
  </div>
}
