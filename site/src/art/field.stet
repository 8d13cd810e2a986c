// The patch in summer, with every plant and every seed on it, and the gardener working across it.
import browser
import ../rules/genes { seeds_per_head }
import ../rules/harvest { Outcome, scoop_size }
import ../rules/seed { Seed }
import ./figures { Pose }
import ./grain { Look, unripe }
import ./land
import ./paint { Pen, Point, at, blade, curve, ease, line, ramp, rgb, scatter }
import ./shot { Shot }

// One plant as it stands in this frame. Its head starts at `neck`, and points along `angle`.
// `worked` goes from 0 to 1 as the gardener passes it.
data Stalk { look: Look, foot: Point, neck: Point, angle: F64, scale: F64, worked: F64 }

// The rows from this one on are in front of the gardener.
const gardeners_row = 112

// How far behind the gardener the birds follow.
const birds_behind = 230.0

pub fn draw(pen: Pen, shot: Shot) {
  land.draw_sky(pen, shot.day, shot.seconds)
  land.draw_sun_path(pen)
  land.draw_sun(pen, max(shot.day, 1.0))
  land.draw_hills(pen, shot.day, shot.season)
  gardener = pose_in(shot)
  for row in 0..scoop_size {
    if row == gardeners_row { figures.draw_gardener(pen, gardener) }

    // Plants are dealt to rows far apart, so that a thin patch is thin all over.
    plant = row * 49 % scoop_size
    if plant < shot.plants.size { draw_plant(pen, shot, gardener, plant, row) }
  }

  draw_flock(pen, shot, gardener.feet.x - birds_behind)
}

fn pose_in(shot: Shot) -> Pose {
  Pose {
    feet: at(70.0 + 1200.0 * shot.progress, 474.0),
    stride: (shot.progress * 44.0).sin(),
    swing: (shot.progress * 66.0).sin() + 0.05 * shot.seconds.sin(),
    tool: shot.habits.tool,
  }
}

fn draw_flock(pen: Pen, shot: Shot, x: F64) {
  // They follow the heads, which are on the ground once they're cut.
  level = if shot.habits.tool == :cut { 330.0 } else { 210.0 }
  for bird in 0..7 {
    offset =
      at(110.0 * scatter(bird, 8) - 30.0, 18.0 * F64(bird) + 14.0 * (x / 60.0 + F64(bird)).sin())
    flap = (shot.progress * 70.0 + F64(bird) * 2.0).sin()
    figures.draw_bird(pen, at(x, level) + offset, flap, 0.7 + 0.08 * F64(bird))
  }
}

fn stalk_of(shot: Shot, gardener: Pose, plant: Int, row: Int) -> Stalk {
  look = Look.of(shot.plants[plant])
  nearness = (F64(row) / F64(scoop_size)).powi(2)
  x = 185.0 + (F64(row) * 0.618034).floor_mod(1.0) * 745.0
  foot = at(x, 352.0 + 138.0 * nearness)
  scale = 0.6 + 1.3 * nearness
  growth = 0.15 + 0.85 * ramp(shot.day, -8.0, 1.0)
  breeze = 0.05 * (shot.seconds * 1.3 - x / 130.0).sin() + 0.02 * (shot.seconds * 2.9 + x).sin()
  lean = (scatter(row, 1) - 0.45) * (0.42 - 0.24 * look.grip) + breeze
  tall = (66.0 + 44.0 * look.lateness + 40.0 * scatter(row, 2)) * scale * growth
  worked = ramp(gardener.feet.x, x - 110.0, x + 90.0)
  tilt = match shot.habits.tool {
    :beat => lean + 0.9 * worked * (1.0 - worked) * (worked * 16.0).sin()
    :cut => lean + (1.42 + 0.2 * scatter(row, 9) - lean) * ease(ramp(worked, 0.2, 1.0))
  }

  Stalk {
    look,
    foot,
    neck: foot.step(tilt, tall),
    angle: tilt + lean * 1.2,
    scale: scale * growth,
    worked,
  }
}

fn draw_plant(pen: Pen, shot: Shot, gardener: Pose, plant: Int, row: Int) {
  stalk = stalk_of(shot, gardener, plant, row)
  dry = land.dryness(shot.day + 8.0 * (0.5 - stalk.look.lateness))
  straw = rgb(78.0, 128.0, 58.0).mix(rgb(158.0, 124.0, 54.0), dry) * (0.84 + 0.16 * scatter(row, 4))
  draw_straw(pen, stalk, straw.css())
  for slot in 0..seeds_per_head {
    draw_seed(pen, shot, gardener, stalk, shot.outcomes[plant * seeds_per_head + slot])
  }
}

fn draw_straw(pen: Pen, stalk: Stalk, color: Str) {
  Stalk { look, foot, neck, angle, scale, .. } = stalk
  bend = neck.step(angle, -0.5 * (neck.y - foot.y).hypot(neck.x - foot.x))
  curve(pen, foot, bend, neck, (1.1 + 0.7 * look.plumpness) * scale, color)
  line(pen, neck, neck.step(angle, look.spacing() * 13.0 * scale), 0.8 * scale, color)
  for side in [-1.0, 1.0] {
    tip = foot + at(side * 24.0 + angle * 8.0, -40.0 + side * 9.0) * scale
    blade(pen, foot, foot + at(side * 3.0, -40.0) * scale, tip, 3.0 * scale, color)
  }
}

fn draw_seed(pen: Pen, shot: Shot, gardener: Pose, stalk: Stalk, outcome: Outcome) {
  seed = outcome.seed
  slot = seed.place % seeds_per_head
  on_head = stalk.neck.step(stalk.angle, F64(slot) * stalk.look.spacing() * stalk.scale)
  on_ground =
    stalk.foot + at(scatter(seed.place, 6) * 70.0 - 35.0, scatter(seed.place, 7) * 12.0 - 5.0)
  flight = if outcome.end == :shed {
    shedding(shot, seed)
  } else {
    ramp(stalk.worked, 0.3 * scatter(seed.place, 8), 1.0)
  }

  (position, tumble) = match outcome.end {
    :shed | :spilled => (on_head.toward(on_ground, flight * flight), flight)
    :green | :clung if gardener.feet.x - birds_behind > on_head.x => return
    :green | :clung => (on_head, 0.0)
    _ if flight == 1.0 => return
    else => (on_head.tossed(gardener.basket(), flight, 60.0), flight * 3.0)
  }

  look = Look.of(seed.genes)
  ripeness = ramp(shot.day, F64(seed.ripe_day() - 1), F64(seed.ripe_day()))
  side = if slot % 2 == 0 { 1.0 } else { -1.0 }
  resting = if outcome.end is :shed | :spilled { 1.0 - flight } else { 1.0 }
  angle = stalk.angle * resting + side * (stalk.look.splay() + tumble)
  grain.draw(pen, look, position, angle, stalk.scale, unripe.mix(look.color(), ripeness).css())
}

// How far a shed seed has fallen. It takes up to three days, but has landed by the harvest.
fn shedding(shot: Shot, seed: Seed) -> F64 {
  var day = shot.habits.day
  while day > 1 and seed.is_shed_by(day - 1) { day -= 1 }
  ramp(shot.day, F64(day - 1), F64(min(day + 2, shot.habits.day)))
}
