// The gardener and the birds.
import browser
import ../rules/habits { Tool }
import ./paint { Pen, Point, at, blade, blob, curve, line, oval }

pub const skin = "#a8663f"
const shaded_skin = "#8d5232"
const hair = "#2e1e16"

// `stride` and `swing` go from -1 to 1, as she walks and as she works.
pub data Pose { feet: Point, stride: F64, swing: F64, tool: Tool }

pub fn Pose.basket(self) -> Point { @feet + at(46.0, -112.0) }

pub fn draw_gardener(pen: Pen, pose: Pose) {
  oval(pen, pose.feet + at(6.0, 2.0), 48.0, 7.0, "rgb(60 36 14 / 0.2)")
  pen.save()
  pen.translate(pose.feet.x, pose.feet.y)
  draw_leg(pen, -8.0 - 16.0 * pose.stride, shaded_skin)
  draw_leg(pen, 10.0 + 16.0 * pose.stride, skin)
  draw_working_arm(pen, pose)
  draw_head(pen)
  draw_tunic(pen)
  draw_basket(pen, pose.basket() - pose.feet)
  curve(pen, at(-6.0, -176.0), at(-16.0, -112.0), at(34.0, -96.0), 10.0, skin)
  pen.restore()
}

fn draw_leg(pen: Pen, reach: F64, color: Str) {
  curve(pen, at(reach * 0.3, -80.0), at(reach * 0.9, -44.0), at(reach, -5.0), 11.0, color)
  line(pen, at(reach - 1.0, -3.0), at(reach + 13.0, -2.0), 7.0, color)
}

fn draw_head(pen: Pen) {
  line(pen, at(1.0, -184.0), at(4.0, -204.0), 11.0, shaded_skin)
  oval(pen, at(1.0, -214.0), 18.0, 19.0, hair)
  oval(pen, at(9.0, -209.0), 12.5, 15.0, skin)
  blade(pen, at(19.0, -223.0), at(4.0, -226.0), at(-6.0, -204.0), 10.0, hair)
  curve(pen, at(-13.0, -210.0), at(-27.0, -194.0), at(-25.0, -160.0), 7.0, hair)
  curve(pen, at(-16.0, -214.0), at(-2.0, -226.0), at(15.0, -225.0), 3.0, "#e5bb55")
  oval(pen, at(15.0, -211.0), 1.4, 1.8, hair)
}

fn draw_tunic(pen: Pen) {
  shoulders = [at(-19.0, -191.0), at(20.0, -191.0)]
  skirt = [at(17.0, -136.0), at(36.0, -52.0), at(30.0, -48.0), at(-30.0, -48.0), at(-36.0, -52.0)]
  blob(pen, shoulders[..] + skirt + [at(-17.0, -136.0)], "#b5492c")
  line(pen, at(-18.0, -134.0), at(18.0, -132.0), 5.0, "#efdcae")
  for stitch in -3..=3 { oval(pen, at(F64(stitch) * 8.5, -60.0), 2.2, 3.4, "#efdcae") }
}

fn draw_working_arm(pen: Pen, pose: Pose) {
  shoulder = at(8.0, -178.0)
  elbow = shoulder.step(2.0 + 0.3 * pose.swing, 34.0)
  hand = elbow.step(1.15 + 0.55 * pose.swing, 32.0)
  curve(pen, shoulder, elbow, hand, 9.5, shaded_skin)
  pen.save()
  pen.translate(hand.x, hand.y)
  pen.rotate(0.45 + 0.8 * pose.swing)
  match pose.tool {
    :beat => line(pen, at(0.0, 12.0), at(0.0, -78.0), 5.0, "#5e3d22")
    :cut => {
      line(pen, at(0.0, 11.0), at(0.0, -15.0), 6.0, "#5e3d22")
      blade(pen, at(0.0, -13.0), at(-20.0, -58.0), at(34.0, -52.0), 7.5, "#5a5c62")
    }
  }

  pen.restore()
}

fn draw_basket(pen: Pen, mouth: Point) {
  rim = [at(-34.0, -2.0), at(-34.0, -2.0), at(34.0, -2.0), at(34.0, -2.0)]
  blob(pen, (rim[..] + [at(28.0, 38.0), at(-28.0, 38.0)]).map(corner => mouth + corner), "#d2a35a")
  for coil in 1..=3 {
    edge = at(33.0 - 2.6 * F64(coil), 0.0)
    middle = mouth + at(0.0, 8.0 * F64(coil))
    curve(pen, middle - edge, middle + at(0.0, 9.0), middle + edge, 1.4, "#96692e")
  }

  oval(pen, mouth, 35.0, 8.0, "#e3bd78")
  oval(pen, mouth, 30.0, 5.0, "#6f4a22")
}

// `flap` goes from -1 to 1.
pub fn draw_bird(pen: Pen, center: Point, flap: F64, scale: F64) {
  color = "#3a302c"
  blade(
    pen,
    center,
    center + at(-14.0, 0.0) * scale,
    center + at(-24.0, -3.0) * scale,
    6.0 * scale,
    color,
  )
  oval(pen, center, 11.0 * scale, 5.5 * scale, color)
  oval(pen, center + at(11.0, -3.0) * scale, 4.4 * scale, 4.0 * scale, color)
  line(
    pen,
    center + at(15.0, -3.0) * scale,
    center + at(18.5, -2.0) * scale,
    1.6 * scale,
    "#d99a2b",
  )
  wing = [at(7.0, 0.0), at(4.0, -16.0 * flap), at(-14.0, -30.0 * flap), at(-7.0, 0.0)]
  blob(pen, wing.map(corner => center + corner * scale), "#54463e")
}
