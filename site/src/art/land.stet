// The sky, the sun and the hills behind the patch.
import browser
import math { pi }
import ../rules/habits { Day, first_day, last_day }
import ./paint { Color, Pen, Point, at, blob, oval, ramp, rgb, scatter, wash, width }

const horizon = 335.0
const sunrise_x = 90.0
const sunset_x = 870.0

// The sun's path stands for the whole summer, so dragging it sets the day.
pub fn sun_on(day: F64) -> Point {
  share = (day - F64(first_day)) / F64(last_day - first_day)
  at(sunrise_x + (sunset_x - sunrise_x) * share, 150.0 - 100.0 * (share * pi).sin())
}

pub fn day_at(x: F64) -> Day {
  day = F64(first_day) + ramp(x, sunrise_x, sunset_x) * F64(last_day - first_day)
  day.round().to_int_clamped(first_day, last_day)
}

// The land dries from green to gold as the summer goes on.
pub fn dryness(day: F64) -> F64 { ramp(day, 2.0, 24.0) }

pub fn draw_sky(pen: Pen, day: F64, seconds: F64) {
  late = ramp(day, 10.0, 30.0)
  upper = rgb(134.0, 186.0, 208.0).mix(rgb(142.0, 160.0, 190.0), late)
  lower = rgb(238.0, 242.0, 216.0).mix(rgb(255.0, 214.0, 156.0), late)
  wash(pen, 0.0, horizon, upper, lower)
  for cloud in 0..4 {
    x = (F64(cloud) * 310.0 + seconds * (3.0 + F64(cloud))).floor_mod(width + 300.0) - 150.0
    draw_cloud(pen, at(x, 60.0 + 110.0 * scatter(cloud, 3)))
  }
}

fn draw_cloud(pen: Pen, center: Point) {
  white = "rgb(255 252 240 / 0.3)"
  oval(pen, center, 90.0, 11.0, white)
  oval(pen, center + at(-22.0, -10.0), 48.0, 12.0, white)
  oval(pen, center + at(34.0, 7.0), 70.0, 7.0, white)
}

pub fn draw_sun_path(pen: Pen) {
  for day in first_day..=last_day {
    oval(pen, sun_on(F64(day)), 2.2, 2.2, "rgb(255 255 255 / 0.75)")
  }
}

pub fn draw_sun(pen: Pen, day: F64) {
  center = sun_on(day)
  for ring in 1..=3 {
    radius = 24.0 + 12.0 * F64(ring)
    oval(pen, center, radius, radius, "rgb(255 240 190 / 0.22)")
  }

  oval(pen, center, 24.0, 24.0, "#fff3c4")
}

// The skyline of a row of hills, which rolls by `relief` above and below `level`.
data Ridge { level: F64, relief: F64, phase: F64 }

const far_hills = Ridge { level: 236.0, relief: 30.0, phase: -0.7 }
const near_hills = Ridge { level: 272.0, relief: 15.0, phase: 4.2 }
const meadow = Ridge { level: 305.0, relief: 7.0, phase: 2.4 }

fn Ridge.top(self, x: F64) -> Point {
  at(x, @level + @relief * ((x / 150.0 + @phase).sin() + 0.4 * (x / 57.0 + @phase * 3.0).sin()))
}

// The camp gains a hut for every twenty seasons.
pub fn draw_hills(pen: Pen, day: F64, season: Int) {
  dry = dryness(day)
  draw_ridge(pen, far_hills, rgb(170.0, 196.0, 190.0).mix(rgb(206.0, 184.0, 172.0), dry))
  for hut in 0..=season / 20 {
    draw_hut(pen, far_hills.top(905.0 - 39.0 * F64(hut)) + at(0.0, 7.0 + 6.0 * scatter(hut, 5)))
  }

  draw_ridge(pen, near_hills, rgb(160.0, 190.0, 152.0).mix(rgb(216.0, 190.0, 142.0), dry))
  grass = rgb(166.0, 190.0, 122.0).mix(rgb(226.0, 198.0, 132.0), dry)
  draw_ridge(pen, meadow, grass)
  wash(pen, 320.0, paint.height, grass, rgb(122.0, 126.0, 72.0).mix(rgb(166.0, 124.0, 72.0), dry))
}

fn draw_ridge(pen: Pen, ridge: Ridge, color: Color) {
  pen.fill_style = color.css()
  pen.begin_path()
  pen.move_to(0, horizon)
  for step in 0..=96 {
    top = ridge.top(F64(step) * 10.0)
    pen.line_to(top.x, top.y)
  }

  pen.line_to(width, horizon)
  pen.fill()
}

fn draw_hut(pen: Pen, door: Point) {
  pen.fill_style = "#ecd6b0"
  pen.fill_rect(door.x - 11.0, door.y - 14.0, 22, 14)
  eaves = [at(-16.0, -12.0), at(-16.0, -12.0), at(0.0, -36.0), at(16.0, -12.0), at(16.0, -12.0)]
  blob(pen, eaves.map(corner => door + corner), "#a5835e")
  oval(pen, door - at(0.0, 5.0), 3.0, 5.0, "#7d6248")
}
