// What all the pictures share: points, colors, easing and a few strokes.
import browser
import math { tau }

pub type Pen = CanvasRenderingContext2D

// The stage is drawn in these units, whatever its size on the screen.
pub const width = 960.0
pub const height = 500.0

// The y axis points down.
pub data Point { x: F64, y: F64 }
pub Point is vector

pub fn at(x: F64, y: F64) -> Point { Point { x, y } }

// An angle of 0 points straight up, as a stalk does, and larger ones lean to the right.
pub fn Point.step(self, angle: F64, length: F64) -> Point {
  at(@x + angle.sin() * length, @y - angle.cos() * length)
}

pub fn Point.toward(self, other: Point, share: F64) -> Point { self + (other - self) * share }

// The same, along the arc of something thrown.
pub fn Point.tossed(self, other: Point, share: F64, rise: F64) -> Point {
  @toward(other, share) - at(0.0, rise * 4.0 * share * (1.0 - share))
}

pub data Color { red: F64, green: F64, blue: F64 }
pub Color is vector

pub fn rgb(red: F64, green: F64, blue: F64) -> Color { Color { red, green, blue } }
pub fn Color.mix(self, other: Color, share: F64) -> Color { self + (other - self) * share }
pub fn Color.css(self) -> Text { "rgb({@red.round()} {@green.round()} {@blue.round()})" }

// How far `value` has gone from `start` to `end`, from 0 to 1.
pub fn ramp(value: F64, start: F64, end: F64) -> F64 {
  ((value - start) / (end - start)).clamp(0.0, 1.0)
}

pub fn ease(share: F64) -> F64 { share * share * (3.0 - 2.0 * share) }

// A number from 0 to 1 that looks random, but is the same in every frame.
pub fn scatter(index: Int, salt: Int) -> F64 {
  var bits = u32.wrap(index + salt * 7919) *% 2654435761
  bits = (bits ^ (bits >> 15)) *% 2246822519
  F64((bits ^ (bits >> 13)) >> 8) / 16777216.0
}

pub fn oval(pen: Pen, center: Point, across: F64, down: F64, color: Str, turn: F64 = 0.0) {
  pen.fill_style = color
  pen.begin_path()
  pen.ellipse(center.x, center.y, across, down, turn, 0, tau)
  pen.fill()
}

pub fn line(pen: Pen, from: Point, to: Point, thickness: F64, color: Str) {
  curve(pen, from, from, to, thickness, color)
}

pub fn curve(pen: Pen, from: Point, bend: Point, to: Point, thickness: F64, color: Str) {
  pen.stroke_style = color
  pen.line_width = thickness
  pen.begin_path()
  pen.move_to(from.x, from.y)
  pen.quadratic_curve_to(bend.x, bend.y, to.x, to.y)
  pen.stroke()
}

// A shape with two points and two curved sides, such as a leaf or a wing.
pub fn blade(pen: Pen, from: Point, bend: Point, to: Point, breadth: F64, color: Str) {
  pen.fill_style = color
  pen.begin_path()
  pen.move_to(from.x, from.y)
  pen.quadratic_curve_to(bend.x - breadth * 0.6, bend.y - breadth, to.x, to.y)
  pen.quadratic_curve_to(bend.x + breadth * 0.6, bend.y + breadth, from.x, from.y)
  pen.fill()
}

// A closed shape that rounds off each of its corners.
pub fn blob(pen: Pen, corners: [Point], color: Str) {
  pen.fill_style = color
  pen.begin_path()
  start = corners[corners.size - 1].toward(corners[0], 0.5)
  pen.move_to(start.x, start.y)
  for i, corner in corners {
    next = corner.toward(corners[(i + 1) % corners.size], 0.5)
    pen.quadratic_curve_to(corner.x, corner.y, next.x, next.y)
  }

  pen.fill()
}

// Fills the stage between two heights, fading from one color to the other.
pub fn wash(pen: Pen, top: F64, bottom: F64, upper: Color, lower: Color) {
  fade = pen.create_linear_gradient(0, top, 0, bottom)
  fade.add_color_stop(0, upper.css())
  fade.add_color_stop(1, lower.css())
  pen.fill_style = fade
  pen.fill_rect(0, top, width, bottom - top)
}

pub fn caption(pen: Pen, words: Str, center: Point, color: Str) {
  pen.font = "italic 19px 'Iowan Old Style', Palatino, Georgia, serif"
  pen.text_align = :center
  pen.fill_style = color
  pen.fill_text(words, center.x, center.y)
}
