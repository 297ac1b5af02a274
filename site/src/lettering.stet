// Paints the labels and routes of a diagram.
import browser
import math { pi }
import ./camera { Point }
import ./gloss { Pen, fill_disk, ink, stroke_line }
import ./scene { Label, Trail, knot_radius }

const amber = "#ffc531"

pub fn paint_trails(pen: Pen, trails: [Trail]) {
  for trail in trails {
    line = [trail.knot] + trail.points
    stroke_line(pen, line, 13.0, "white")
    stroke_line(pen, line, 7.0, color_of(trail))
  }

  // The knots come last, so that no later line covers one.
  for trail in trails {
    fill_disk(pen, trail.knot, knot_radius, "white")
    fill_disk(pen, trail.knot, knot_radius - 3.0, color_of(trail))
  }
}

fn color_of(trail: Trail) -> Text { gloss.shade(trail.color, F64(30 - trail.color.lightness)) }

pub fn paint_labels(pen: Pen, labels: [Label]) {
  // Each label is written once, in its own words. No test can read a canvas's text.
  claim write_centered.calls.size == labels.size
  claim before write_centered(text: written) { written == labels[write_centered.calls.size].text }

  for label in labels {
    if label.kind != :length { paint_pointer(pen, label) }
  }

  for label in labels { paint_label(pen, label) }
}

fn paint_pointer(pen: Pen, label: Label) {
  stroke_line(pen, [label.at, label.points_to], label.size * 0.11, ink)
  dot = label.size * (if label.kind == :lock { 0.42 } else { 0.26 })
  fill_disk(pen, label.points_to, dot, ink)
  fill_disk(
    pen,
    label.points_to,
    dot - label.size * 0.11,
    if label.kind == :lock { amber } else { "white" },
  )
}

fn paint_label(pen: Pen, label: Label) {
  (at, size) = (label.at, label.size)
  reach = Point { x: label.half_width() - size }
  stroke_line(pen, [at - reach, at + reach], size * 2.0, ink)
  if label.kind != :length {
    stroke_line(
      pen,
      [at - reach, at + reach],
      size * 1.78,
      if label.kind == :lock { amber } else { "white" },
    )
  }

  middle = at + Point { x: if label.kind == :lock { size * 0.55 } else { 0.0 }, y: size * 0.06 }
  write_centered(
    pen,
    label.text,
    middle,
    size * 1.12,
    if label.kind == :length { "white" } else { ink },
  )
  if label.kind == :lock {
    paint_padlock(pen, at - reach + Point { x: size * 0.1 }, size)
  }
}

fn write_centered(pen: Pen, text: Str, at: Point, height: F64, style: Str) {
  pen.font = "bold {height}px system-ui, sans-serif"
  pen.text_align = :center
  pen.text_baseline = :middle
  pen.fill_style = style
  pen.fill_text(text, at.x, at.y)
}

fn paint_padlock(pen: Pen, at: Point, size: F64) {
  pen.fill_rect(at.x - size * 0.4, at.y - size * 0.1, size * 0.8, size * 0.6)
  pen.begin_path()
  pen.arc(at.x, at.y - size * 0.22, size * 0.25, pi * 0.85, pi * 2.15)
  pen.line_width = size * 0.14
  pen.stroke_style = ink
  pen.stroke()
}
