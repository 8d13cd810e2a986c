// How traits look. The field, the tray and the pressed specimens all draw their seeds from here.
import browser
import math { tau }
import ../rules/genes { Genes, Trait, genes_per_trait }
import ../rules/record { Tally, point }
import ./paint { Color, Pen, Point, rgb }

// Each trait, from 0 to 1.
pub data Look { grip: F64, plumpness: F64, bristles: F64, coat: F64, lateness: F64 }

fn Look.from(share: fn(Trait) -> F64) -> Look {
  Look {
    grip: share(:grip),
    plumpness: share(:plumpness),
    bristles: share(:bristles),
    coat: share(:coat),
    lateness: share(:lateness),
  }
}

pub fn Look.of(inherited: Genes) -> Look {
  Look.from(trait => F64(inherited.score(trait)) / F64(genes_per_trait))
}

pub fn Look.average(plants: Tally) -> Look {
  Look.from(trait => F64(plants.level(trait)) / F64(100 * point))
}

// The same plant, but with this much of one trait.
pub fn Look.having(self, changed: Trait, share: F64) -> Look {
  match changed {
    :grip => Look { ..self, grip: share }
    :plumpness => Look { ..self, plumpness: share }
    :bristles => Look { ..self, bristles: share }
    :coat => Look { ..self, coat: share }
    :lateness => Look { ..self, lateness: share }
  }
}

pub const unripe = rgb(96.0, 152.0, 60.0)

// A thick coat is dark, and a thin one lets the gold show.
pub fn Look.color(self) -> Color { rgb(240.0, 176.0, 48.0).mix(rgb(70.0, 38.0, 24.0), @coat) }

pub fn Look.half_length(self) -> F64 { 3.2 + 1.5 * @plumpness }
pub fn Look.half_width(self) -> F64 { 1.1 + 2.0 * @plumpness }
pub fn Look.bristle_length(self) -> F64 { 24.0 * @bristles * @bristles }

// A loose head is long and open, and a tight one is short and close.
pub fn Look.spacing(self) -> F64 { 4.0 - 0.5 * @grip }
pub fn Look.splay(self) -> F64 { 0.6 - 0.1 * @grip }

// `base` is where the seed joins its head, and `angle` is the way that it points.
pub fn draw(pen: Pen, look: Look, base: Point, angle: F64, scale: F64, color: Str) {
  length = look.half_length() * scale
  center = base.step(angle, length)
  bristle_end = center.step(angle, length + look.bristle_length() * scale)

  // A frame has over a thousand seeds, so each one's bristle and outline share a path. The outline
  // starts at the seed's tip, and keeps plump seeds of one color from running together.
  pen.begin_path()
  pen.move_to(bristle_end.x, bristle_end.y)
  pen.ellipse(center.x, center.y, length, look.half_width() * scale, angle - tau / 4.0, 0, tau)
  pen.fill_style = color
  pen.fill()
  pen.stroke_style = "rgb(74 42 20 / 0.7)"
  pen.line_width = 0.36 * scale
  pen.stroke()
}
