// A pressed specimen: the patch's average plant, taped to a sheet.
import browser
import ../rules/genes { seeds_per_head }
import ./grain { Look }
import ./paint { Pen, Point, at, blade, curve, line, oval, rgb, scatter }

pub const width = 200.0
pub const height = 260.0

const foot = at(94.0, 254.0)
const scale = 3.0
const straw = "#a8914e"

pub fn draw(pen: Pen, look: Look) {
  pen.line_cap = :round
  lean = 0.04 + 0.16 * (1.0 - look.grip)
  neck = at(92.0, 226.0 - 40.0 * look.lateness)
  blade(pen, foot, at(78.0, 200.0), at(44.0, 204.0), 6.0 + 8.0 * look.plumpness, "#9aa062")
  blade(pen, foot, at(118.0, 212.0), at(152.0, 200.0), 5.0 + 7.0 * look.plumpness, "#b0ab6c")
  curve(pen, foot, at(89.0, 230.0), neck, 2.2 + 2.2 * look.plumpness, straw)
  draw_head(pen, look, neck, lean)
  line(pen, at(74.0, 243.0), at(112.0, 238.0), 9.0, "rgb(226 210 172 / 0.9)")
}

// A loose head has lost its upper seeds in the press, and they lie beside it.
fn draw_head(pen: Pen, look: Look, neck: Point, lean: F64) {
  spacing = look.spacing() * scale
  held = seeds_per_head - (8.0 * (1.0 - look.grip)).round().to_int_clamped(0, 8)
  line(pen, neck, neck.step(lean, spacing * F64(seeds_per_head - 1)), 1.8, straw)
  for slot in reverse 0..seeds_per_head {
    side = if slot % 2 == 0 { 1.0 } else { -1.0 }
    joint = neck.step(lean, spacing * F64(slot))
    angle = lean + side * (look.splay() + 0.1)
    line(pen, joint, joint.step(angle, 5.0), 1.8, straw)
    if slot < held {
      draw_seed(pen, look, joint, angle)
    } else {
      lying = at(
        100.0 + side * (56.0 + 26.0 * scatter(slot, 31)),
        246.0 - 17.0 * F64(seeds_per_head - 1 - slot),
      )
      draw_seed(pen, look, lying, scatter(slot, 32) - 0.5)
    }
  }
}

fn draw_seed(pen: Pen, look: Look, base: Point, angle: F64) {
  (length, breadth) = (look.half_length() * scale, look.half_width() * scale)
  grain.draw(pen, look, base, angle, scale, (look.color() * 0.7).css())
  oval(pen, base.step(angle, length), breadth - 0.9, length - 0.9, look.color().css(), turn: angle)
  shine = look.color().mix(rgb(255.0, 244.0, 208.0), 0.4).css()
  oval(
    pen,
    base.step(angle - 0.14, length * 1.1),
    breadth * 0.28,
    length * 0.55,
    shine,
    turn: angle,
  )
}
