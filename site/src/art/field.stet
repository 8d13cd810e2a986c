// The patch in summer, with every plant and every seed on it.
import browser
import ../rules/genes { seeds_per_head }
import ../rules/harvest { Outcome, scoop_size }
import ../rules/seed { Seed }
import ./grain { Look, unripe }
import ./land
import ./paint { Pen, Point, at, blade, curve, line, ramp, rgb, scatter }
import ./shot { Shot }

// One plant as it stands in this frame. Its head starts at `neck`, and points along `angle`.
data Stalk { look: Look, foot: Point, neck: Point, angle: F64, scale: F64 }

pub fn draw(pen: Pen, shot: Shot) {
  land.draw_sky(pen, shot.day, shot.seconds)
  land.draw_sun_path(pen)
  land.draw_sun(pen, max(shot.day, 1.0))
  land.draw_hills(pen, shot.day, shot.season)
  for row in 0..scoop_size {
    // Plants are dealt to rows far apart, so that a thin patch is thin all over.
    plant = row * 49 % scoop_size
    if plant < shot.plants.size { draw_plant(pen, shot, plant, row) }
  }
}

fn stalk_of(shot: Shot, plant: Int, row: Int) -> Stalk {
  look = Look.of(shot.plants[plant])
  nearness = (F64(row) / F64(scoop_size)).powi(2)
  x = 185.0 + (F64(row) * 0.618034).floor_mod(1.0) * 745.0
  foot = at(x, 352.0 + 138.0 * nearness)
  scale = 0.6 + 1.3 * nearness
  growth = 0.15 + 0.85 * ramp(shot.day, -8.0, 1.0)
  breeze = 0.05 * (shot.seconds * 1.3 - x / 130.0).sin() + 0.02 * (shot.seconds * 2.9 + x).sin()
  lean = (scatter(row, 1) - 0.45) * (0.42 - 0.24 * look.grip) + breeze
  tall = (66.0 + 44.0 * look.lateness + 40.0 * scatter(row, 2)) * scale * growth
  Stalk { look, foot, neck: foot.step(lean, tall), angle: lean * 2.2, scale: scale * growth }
}

fn draw_plant(pen: Pen, shot: Shot, plant: Int, row: Int) {
  stalk = stalk_of(shot, plant, row)
  dry = land.dryness(shot.day + 8.0 * (0.5 - stalk.look.lateness))
  straw = rgb(78.0, 128.0, 58.0).mix(rgb(158.0, 124.0, 54.0), dry) * (0.84 + 0.16 * scatter(row, 4))
  draw_straw(pen, stalk, straw.css())
  for slot in 0..seeds_per_head {
    draw_seed(pen, shot, stalk, shot.outcomes[plant * seeds_per_head + slot], slot)
  }
}

fn draw_straw(pen: Pen, stalk: Stalk, color: Str) {
  Stalk { look, foot, neck, angle, scale } = stalk
  bend = neck.step(angle, (neck.y - foot.y) * 0.5)
  curve(pen, foot, bend, neck, (1.1 + 0.7 * look.plumpness) * scale, color)
  line(pen, neck, neck.step(angle, look.spacing() * 13.0 * scale), 0.8 * scale, color)
  for side in [-1.0, 1.0] {
    tip = foot + at(side * 24.0 + angle * 20.0, -40.0 + side * 9.0) * scale
    blade(pen, foot, foot + at(side * 3.0, -40.0) * scale, tip, 3.0 * scale, color)
  }
}

fn draw_seed(pen: Pen, shot: Shot, stalk: Stalk, outcome: Outcome, slot: Int) {
  seed = outcome.seed
  look = Look.of(seed.genes)
  ripeness = ramp(shot.day, F64(seed.ripe_day() - 1), F64(seed.ripe_day()))
  color = unripe.mix(look.color(), ripeness).css()
  side = if slot % 2 == 0 { 1.0 } else { -1.0 }
  on_head = stalk.neck.step(stalk.angle, F64(slot) * stalk.look.spacing() * stalk.scale)
  angle = stalk.angle + side * stalk.look.splay()

  fall = if outcome.end == :shed { shedding(shot, seed) } else { 0.0 }
  on_ground =
    stalk.foot + at(scatter(seed.place, 6) * 70.0 - 35.0, scatter(seed.place, 7) * 12.0 - 5.0)
  grain.draw(
    pen,
    look,
    on_head.toward(on_ground, fall * fall),
    angle + side * fall,
    stalk.scale,
    color,
  )
}

// How far a shed seed has fallen. It takes up to three days, but has landed by the harvest.
fn shedding(shot: Shot, seed: Seed) -> F64 {
  var day = shot.habits.day
  while day > 1 and seed.is_shed_by(day - 1) { day -= 1 }
  ramp(shot.day, F64(day - 1), F64(min(day + 2, shot.habits.day)))
}
