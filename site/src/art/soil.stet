// A cut through the seedbed, from the open furrow to the seedlings in spring.
import browser
import math { pi }
import ../rules/habits { Depth, deepest }
import ../rules/harvest { Outcome }
import ./figures
import ./grain { Look }
import ./land
import ./paint {
  Pen, Point, at, blade, blob, caption, curve, ease, line, oval, ramp, rgb, scatter, wash,
}
import ./shot { Shot }

const surface = 215.0
const centimeter = 28.0
const furrow_start = 150.0
const furrow_end = 935.0

fn level_of(depth: Int) -> F64 { surface + centimeter * F64(depth) }

pub fn depth_at(y: F64) -> Depth {
  ((y - surface) / centimeter).round().to_int_clamped(0, deepest)
}

pub fn draw(pen: Pen, shot: Shot) {
  land.draw_sky(pen, 0.0, shot.seconds)
  pen.save()
  pen.translate(0, -110)
  land.draw_hills(pen, 0.0, shot.season)
  pen.restore()
  draw_earth(pen)
  draw_furrow(pen, shot)
  draw_stick(pen, shot)
  scooped = shot.outcomes.filter(outcome => outcome.end.steps_survived >= 4)
  for i, outcome in scooped {
    x = furrow_start
      + 16.0
      + (furrow_end - furrow_start - 32.0) * (F64(i) + 0.5) / F64(scooped.size)
    unevenness = (F64(i % 3) - 1.0) * min(3.0 + 3.0 * F64(shot.habits.depth), 9.0)
    draw_seed(pen, shot, outcome, at(x, level_of(shot.habits.depth) + unevenness))
  }
}

fn draw_earth(pen: Pen) {
  wash(pen, surface, paint.height, rgb(176.0, 138.0, 96.0), rgb(128.0, 94.0, 64.0))
  for clod in 0..260 {
    size = 1.0 + 9.0 * scatter(clod, 3).powi(9)
    place = at(paint.width * scatter(clod, 1), surface + 12.0 + 280.0 * scatter(clod, 2))
    color = if clod % 2 == 0 { "rgb(240 220 180 / 0.2)" } else { "rgb(60 38 20 / 0.12)" }
    oval(pen, place, size * 1.5, size, color, turn: F64(clod))
  }

  line(pen, at(0.0, surface), at(paint.width, surface), 4.0, "#7b5a38")
}

// The furrow fills from the bottom as it's covered over.
fn draw_furrow(pen: Pen, shot: Shot) {
  if shot.habits.depth == 0 { return }
  open =
    (level_of(shot.habits.depth) + 18.0 - surface) * (1.0 - ease(ramp(shot.progress, 0.0, 0.2)))
  if open == 0.0 { return }
  pen.fill_style = "#dcc297"
  pen.begin_path()
  pen.round_rect(furrow_start, surface - 2.0, furrow_end - furrow_start, open + 2.0, [
    0.0, 0.0, 22.0, 22.0,
  ])
  pen.fill()
}

fn draw_stick(pen: Pen, shot: Shot) {
  for depth in 0..=deepest {
    y = level_of(depth)
    line(pen, at(72.0, y), at(86.0, y), 1.5, "#3d2a18")
    if depth > 0 and depth % 2 == 0 { caption(pen, "{depth} cm", at(40.0, y + 6.0), "#2c1d10") }
  }

  tip = at(112.0, level_of(shot.habits.depth))
  line(pen, tip - at(0.0, 34.0), tip - at(0.0, 250.0), 14.0, "#5e3d22")
  blob(
    pen,
    [tip + at(0.0, 12.0), tip + at(-8.0, -34.0), tip + at(0.0, -60.0), tip + at(8.0, -34.0)],
    "#3b2616",
  )
  for turn in 0..6 {
    y = tip.y - 196.0 + 7.0 * F64(turn)
    line(pen, at(105.0, y + 2.0), at(119.0, y - 2.0), 4.0, "#e3bd78")
  }
}

fn draw_seed(pen: Pen, shot: Shot, outcome: Outcome, bed: Point) {
  index = outcome.seed.place
  look = Look.of(outcome.seed.genes)
  growth = ease(ramp(shot.progress, 0.3 + 0.2 * scatter(index, 21), 0.98))
  var place = bed
  match outcome.end {
    :sprouted => draw_seedling(pen, shot, look, bed, index, growth)
    :smothered => {
      reach = (bed.y - surface) * (0.3 + 0.45 * scatter(index, 22))
      draw_shoot(pen, bed, bed + at(5.0, -reach * growth), index, "#e6d9b4")
    }
    :pecked => place = peck(pen, shot, bed, index)
    else => {}
  }

  grain.draw(pen, look, place, pi + scatter(index, 23) - 0.5, 1.3, look.color().css())
}

fn draw_shoot(pen: Pen, from: Point, to: Point, index: Int, color: Str) {
  if from.y - to.y < 1.0 { return }
  wander = (scatter(index, 24) - 0.5) * 0.25 * (from.y - to.y)
  curve(pen, from, from.toward(to, 0.5) + at(wander, 0.0), to, 1.6, color)
}

fn draw_seedling(pen: Pen, shot: Shot, look: Look, bed: Point, index: Int, growth: F64) {
  if growth == 0.0 { return }
  for root in [-1.0, 1.0] {
    tip = bed
      + at(root * 12.0 * scatter(index, 25), 26.0 + 22.0 * scatter(index, 26) + root * 7.0) * growth
    curve(pen, bed, at(tip.x, bed.y + 8.0), tip, 0.7, "rgb(250 240 214 / 0.6)")
  }

  crown = at(bed.x, surface)
  draw_shoot(pen, bed, bed.toward(crown, ramp(growth, 0.0, 0.5)), index, "#dcecae")
  leaf = (46.0 + 60.0 * look.plumpness + 34.0 * scatter(index, 27)) * ramp(growth, 0.5, 1.0)
  breeze = 0.06 * (shot.seconds * 1.6 - bed.x / 90.0).sin()
  green = rgb(58.0, 122.0, 48.0).mix(rgb(128.0, 180.0, 62.0), scatter(index, 28)).css()
  if leaf == 0.0 { return }
  for side in [-0.3, 0.18] {
    tip = crown.step(side + breeze + 0.3 * scatter(index, 29) - 0.1, leaf * (1.0 + side))
    blade(pen, crown, crown - at(0.0, leaf * 0.55), tip, 6.0, green)
  }
}

// Draws the bird that swoops on a seed, and returns where the seed is.
fn peck(pen: Pen, shot: Shot, bed: Point, index: Int) -> Point {
  start = 0.12 + 0.4 * scatter(index, 30)
  swoop = ramp(shot.progress, start, start + 0.34) * 2.0 - 1.0
  beak = at(bed.x + 300.0 * swoop, surface - 300.0 * swoop * swoop)
  figures.draw_bird(pen, beak - at(20.0, 0.0), (shot.progress * 70.0 + F64(index)).sin(), 1.1)
  if swoop < 0.0 { bed } else { beak }
}
