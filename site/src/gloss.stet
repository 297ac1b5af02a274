// Paints shiny latex. A bubble is stroked many times, each stroke thinner, paler and nearer to the
// light than the last.
import browser
import math { tau }
import ./camera { Point }
import ./color { Color }
import ./scene { Eye, Sausage }

pub type Pen = CanvasRenderingContext2D

const light = Point { x: -0.55, y: -0.83 }
pub const ink = "#2a1b3d"

pub fn shade(color: Color, lighter: F64, opacity: F64 = 1.0) -> Text {
  lightness = (F64(color.lightness) + lighter).clamp(4.0, 99.0)
  "hsl({color.hue} {color.saturation}% {lightness}% / {opacity})"
}

pub fn stroke_line(pen: Pen, line: [Point], width: F64, style: Str, shift: Point = Point {}) {
  pen.begin_path()
  for point in line { pen.line_to(point.x + shift.x, point.y + shift.y) }

  pen.line_width = width
  pen.stroke_style = style
  pen.stroke()
}

pub fn paint_latex(pen: Pen, sausage: Sausage) {
  (spine, radius, color) = (sausage.spine, sausage.radius, sausage.color)
  stroke_line(pen, spine, 2.0 * radius, shade(color, -22.0))

  // What stays uncovered of this is the light that bounces up from the floor.
  stroke_line(pen, spine, 1.9 * radius, shade(color, -2.0))

  layers = (radius / 1.6).to_int_clamped(4, 26)
  for layer in 0..layers {
    t = F64(layer) / F64(layers - 1)
    dip = (1.0 - t * 7.0).clamp(0.0, 1.0)
    lighter = -19.0 + 13.0 * dip + 29.0 * t * (1.3 - 0.3 * t)
    width = radius * (1.84 - 1.44 * t)
    shift = light * (radius * (0.04 + 0.4 * t.pow(0.7)))
    stroke_line(pen, spine, width, shade(color, lighter), shift: shift)
  }

  paint_shine(pen, sausage)
}

fn paint_shine(pen: Pen, sausage: Sausage) {
  (spine, radius) = (sausage.spine, sausage.radius)
  shift = across_to_light(spine) * (radius * 0.52)
  streak = spine[..max(2, spine.size * 3 / 4)]
  for (width, opacity) in [(0.5, 0.1), (0.37, 0.16), (0.24, 0.82)] {
    stroke_line(pen, streak, radius * width, "rgb(255 255 255 / {opacity})", shift: shift)
  }

  glint = spine[spine.size - 1]
  if (glint - streak[streak.size - 1]).length() > radius * 0.35 {
    fill_disk(pen, glint + shift, radius * 0.11, "rgb(255 255 255 / 0.85)")
  }

  stroke_line(pen, spine, radius * 0.1, "rgb(255 255 255 / 0.2)", shift: shift * -1.42)
}

// A highlight runs along a bubble's lit side, so it's moved mostly across the bubble.
fn across_to_light(spine: [Point]) -> Point {
  chord = spine[spine.size - 1] - spine[0]
  along = chord / (chord.length() + 1.0)
  across = light - along * (0.6 * along.dot(light))
  across.unit()
}

pub fn paint_faded(pen: Pen, sausage: Sausage) {
  (spine, radius) = (sausage.spine, sausage.radius)
  lightness = F64(sausage.color.lightness)
  paler = (98.0 - lightness) * 0.6 - 3.0

  // The edge is equally dark for every color, so that white can be told from a ghost.
  stroke_line(pen, spine, 2.0 * radius, shade(sausage.color, 58.0 - lightness))
  stroke_line(pen, spine, max(1.0, 2.0 * radius - 4.0), shade(sausage.color, paler))
  stroke_line(pen, spine, radius * 0.3, "rgb(255 255 255 / 0.55)", shift: light * (radius * 0.45))
}

pub fn paint_outline(pen: Pen, sausage: Sausage) {
  stroke_line(pen, sausage.spine, sausage.radius * 2.6, "white")
  stroke_line(pen, sausage.spine, sausage.radius * 2.2, ink)
}

// This expects a pen that paints behind, so the inside comes before the outline.
pub fn paint_ghost(pen: Pen, sausage: Sausage) {
  stroke_line(pen, sausage.spine, max(1.0, 2.0 * sausage.radius - 3.0), "#f5f1fa")
  stroke_line(pen, sausage.spine, 2.0 * sausage.radius, "#d9d0e6")
}

// A bubble darkens those behind it, but not the background.
pub fn paint_contact_shadow(pen: Pen, sausage: Sausage) {
  pen.global_composite_operation = :source_atop
  shift = light * (sausage.radius * -0.1)
  tint = shade(sausage.color, F64(22 - sausage.color.lightness), opacity: 0.05)
  for width in [2.08, 2.16, 2.26, 2.38, 2.52, 2.68] {
    stroke_line(pen, sausage.spine, sausage.radius * width, tint, shift: shift)
  }

  pen.global_composite_operation = :source_over
}

// The pinched ends, which join a bubble to its twists.
pub fn paint_necks(pen: Pen, sausage: Sausage) {
  spine = sausage.spine
  for (end, twist) in [(spine[0], sausage.from), (spine[spine.size - 1], sausage.to)] {
    for t in [0.0, 0.2, 0.4, 0.6, 0.8] {
      width = sausage.radius * (0.42 + 1.3 * t)
      stroke_line(
        pen,
        [end, twist + (end - twist) * (0.12 + 0.8 * t)],
        width,
        shade(sausage.color, -19.0),
      )
    }
  }
}

pub fn paint_eye(pen: Pen, eye: Eye) {
  pen.save()
  pen.translate(eye.center.x, eye.center.y)
  pen.rotate(eye.facing)
  pen.scale(eye.radius * eye.squashed, eye.radius)
  pen.rotate(-eye.facing)
  fill_disk(pen, Point {}, 1.06, ink)
  fill_disk(pen, Point {}, 0.94, "white")
  fill_disk(pen, Point { x: -0.2, y: 0.06 }, 0.6, ink)
  fill_disk(pen, Point { x: -0.36, y: -0.16 }, 0.18, "white")
  pen.restore()
}

pub fn fill_disk(pen: Pen, center: Point, radius: F64, style: Str) {
  pen.begin_path()
  pen.arc(center.x, center.y, radius, 0, tau)
  pen.fill_style = style
  pen.fill()
}
