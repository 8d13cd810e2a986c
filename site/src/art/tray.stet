// The winnowing tray from above, with the cooking pot and the seed pouch beside it.
import browser
import math { pi, tau }
import ../rules/harvest { Outcome }
import ../rules/record { clean_percent }
import ./figures { skin }
import ./grain { Look }
import ./paint { Pen, Point, at, blob, caption, curve, ease, line, oval, ramp, rgb, scatter, wash }
import ./shot { Shot }

const home = at(490.0, 238.0)
const radius = 200.0
const pot = at(128.0, 140.0)
const pouch = at(128.0, 366.0)

// The step's first part is the swirl, and the rest shares out the clean seed.
const swirl_ends = 0.64

// Where the tray is in this frame, and how far what's in it has gone round.
data Tray { center: Point, spin: F64 }

pub fn draw(pen: Pen, shot: Shot) {
  swirled = ramp(shot.progress, 0.0, swirl_ends)
  strength = F64(shot.habits.swirl)
  orbit = 3.0 * strength * (swirled * pi).sin()
  tray = Tray {
    center: (home + shot.tray_offset).step(swirled * (14.0 + 2.0 * strength), orbit),
    spin: shot.tray_spin + ease(swirled) * strength * 1.1,
  }

  draw_ground(pen)
  draw_vessels(pen)
  draw_tray(pen, tray.center)
  draw_husks(pen, shot, tray)
  for outcome in shot.outcomes {
    if outcome.end.steps_survived >= 2 { draw_seed(pen, shot, tray, outcome) }
  }

  draw_wind(pen, shot)
}

fn draw_ground(pen: Pen) {
  wash(pen, 0.0, paint.height, rgb(206.0, 178.0, 134.0), rgb(186.0, 152.0, 108.0))
  for stone in 0..130 {
    size = 1.0 + 5.0 * scatter(stone, 3).powi(4)
    place = at(paint.width * scatter(stone, 1), paint.height * scatter(stone, 2))
    oval(pen, place, size * 1.4, size, "rgb(120 88 52 / 0.16)", turn: F64(stone))
  }
}

fn draw_vessels(pen: Pen) {
  shadow = "rgb(40 22 8 / 0.28)"
  oval(pen, pot + at(7.0, 9.0), 88.0, 88.0, shadow)
  oval(pen, pot, 86.0, 86.0, "#a9502f")
  for mark in 0..28 {
    angle = F64(mark) * tau / 28.0
    line(pen, pot.step(angle, 73.0), pot.step(angle + 0.1, 81.0), 2.0, "#eccf9c")
  }

  oval(pen, pot, 68.0, 68.0, "#6b301d")
  oval(pen, pot + at(2.0, 3.0), 63.0, 63.0, "#dcae80")
  caption(pen, "to eat", pot + at(0.0, 116.0), "#3d2a18")

  folds = List.filled_by(18, i => pouch.step(F64(i) * tau / 18.0, 58.0 + 14.0 * F64(i % 2)))
  blob(pen, folds.map(fold => fold + at(6.0, 8.0)), shadow)
  blob(pen, folds, "#6f5a3a")
  oval(pen, pouch, 50.0, 50.0, "#d9c398")
  caption(pen, "to sow", pouch + at(0.0, 96.0), "#3d2a18")
}

fn draw_tray(pen: Pen, center: Point) {
  oval(pen, center + at(12.0, 18.0), radius + 14.0, radius + 14.0, "rgb(40 22 8 / 0.3)")
  for side in [-1.0, 1.0] {
    hand = center.step(side * 1.95, radius + 16.0)
    curve(pen, at(home.x + side * 190.0, 570.0), hand + at(side * 42.0, 110.0), hand, 46.0, skin)
  }

  oval(pen, center, radius + 12.0, radius + 12.0, "#b98a44")
  for coil in reverse 1..=14 {
    reach = radius * F64(coil) / 14.0
    oval(pen, center, reach, reach, "#d9bd84")
    oval(pen, center, reach - 2.0, reach - 2.0, if coil == 13 { "#d9a878" } else { "#efdcae" })
  }

  for stitch in 0..72 {
    angle = F64(stitch) * tau / 72.0
    line(pen, center.step(angle, radius), center.step(angle + 0.04, radius + 11.0), 2.5, "#85592a")
  }

  for side in [-1.0, 1.0] {
    line(
      pen,
      center.step(side * 1.98, radius + 20.0),
      center.step(side * 1.83, radius - 2.0),
      17.0,
      skin,
    )
  }
}

// Heavy things keep to the middle, and light ones ride out to the rim.
fn Tray.spot(self, index: Int, salt: Int, lightness: F64) -> Point {
  reach = (0.5 + 0.43 * lightness) * scatter(index, salt).sqrt()
  @center.step(tau * scatter(index, salt + 1) + @spin * (1.5 - reach), reach * radius)
}

fn downwind(from: Point, index: Int, progress: F64) -> Point {
  start = 0.04 + 0.36 * scatter(index, 12)
  flight = ramp(progress, start, start + 0.26)
  from + at(780.0 * flight * flight, flight * (240.0 * scatter(index, 13) - 170.0))
}

fn draw_husks(pen: Pen, shot: Shot, tray: Tray) {
  for husk in 0..280 {
    in_tray = tray.spot(husk, 20, 1.0)

    // The husks that the swirl leaves behind go into the pot with the supper.
    place = if husk / 4 < 100 - clean_percent(shot.habits.swirl) {
      in_tray.toward(heaped(pot, 56.0, husk), shared_out(shot, husk))
    } else {
      downwind(in_tray, husk, shot.progress)
    }

    oval(pen, place, 7.0, 2.4, "#c3a35c", turn: F64(husk) + tray.spin)
    oval(pen, place, 5.6, 1.4, "#fff6d8", turn: F64(husk) + tray.spin)
  }
}

fn draw_seed(pen: Pen, shot: Shot, tray: Tray, outcome: Outcome) {
  index = outcome.seed.place
  look = Look.of(outcome.seed.genes)
  in_tray = tray.spot(index, 10, max(1.0 - look.plumpness, 0.6))
  place = match outcome.end {
    :blown => downwind(in_tray, index, shot.progress)
    :supper => in_tray.tossed(heaped(pot, 52.0, index), shared_out(shot, index), 30.0)
    else => in_tray.tossed(heaped(pouch, 36.0, index), shared_out(shot, index), 30.0)
  }

  grain.draw(pen, look, place, F64(index) + tray.spin, 1.25, look.color().css())
}

fn heaped(vessel: Point, reach: F64, index: Int) -> Point {
  vessel.step(tau * scatter(index, 14), reach * scatter(index, 15).sqrt())
}

fn shared_out(shot: Shot, index: Int) -> F64 {
  start = swirl_ends + 0.16 * scatter(index, 16)
  ease(ramp(shot.progress, start, start + 0.12))
}

fn draw_wind(pen: Pen, shot: Shot) {
  for gust in 0..2 + shot.habits.swirl {
    age = (shot.seconds * 0.45 + scatter(gust, 17)).floor_mod(1.0)
    tail = at(560.0 + 380.0 * age, 70.0 + 340.0 * scatter(gust, 18) - 50.0 * age)
    color = "rgb(255 252 240 / {0.8 * (age * pi).sin()})"
    curve(pen, tail, tail + at(60.0, 6.0), tail + at(120.0, -20.0), 2.0, color)
  }
}
