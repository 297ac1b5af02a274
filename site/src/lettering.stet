// Paints the labels and routes of a diagram.
import browser
import math { pi }
import ./camera { Point }
import ./gloss { Pen, fill_disk, ink, stroke_line }
import ./scene { Label, Trail }

const amber = "#ffc531"

pub fn paint_trail(pen: Pen, trail: Trail) {
  color = gloss.shade(trail.color, F64(30 - trail.color.lightness))
  stroke_line(pen, trail.points, 13.0, "white")
  stroke_line(pen, trail.points, 7.0, color)
  fill_disk(pen, trail.points[0], 14.0, color)
}

pub fn paint_labels(pen: Pen, labels: [Label]) {
  for label in labels {
    if label.kind != :length { paint_pointer(pen, label) }
  }

  for label in labels { paint_label(pen, label) }
}

fn paint_pointer(pen: Pen, label: Label) {
  stroke_line(pen, [label.at, label.points_to], label.size * 0.11, ink)
  dot = label.size * (if label.kind == :lock { 0.42 } else { 0.26 })
  fill_disk(pen, label.points_to, dot, ink)
  fill_disk(
    pen,
    label.points_to,
    dot - label.size * 0.11,
    if label.kind == :lock { amber } else { "white" },
  )
}

fn paint_label(pen: Pen, label: Label) {
  (at, size) = (label.at, label.size)
  reach = Point { x: label.half_width() - size }
  stroke_line(pen, [at - reach, at + reach], size * 2.0, ink)
  if label.kind != :length {
    stroke_line(
      pen,
      [at - reach, at + reach],
      size * 1.78,
      if label.kind == :lock { amber } else { "white" },
    )
  }

  pen.font = "bold {size * 1.12}px system-ui, sans-serif"
  pen.text_align = :center
  pen.text_baseline = :middle
  pen.fill_style = if label.kind == :length { "white" } else { ink }
  pen.fill_text(
    label.text,
    at.x + (if label.kind == :lock { size * 0.55 } else { 0.0 }),
    at.y + size * 0.06,
  )
  if label.kind == :lock {
    paint_padlock(pen, at - reach + Point { x: size * 0.1 }, size)
  }
}

fn paint_padlock(pen: Pen, at: Point, size: F64) {
  pen.fill_rect(at.x - size * 0.4, at.y - size * 0.1, size * 0.8, size * 0.6)
  pen.begin_path()
  pen.arc(at.x, at.y - size * 0.22, size * 0.25, pi * 0.85, pi * 2.15)
  pen.line_width = size * 0.14
  pen.stroke_style = ink
  pen.stroke()
}
