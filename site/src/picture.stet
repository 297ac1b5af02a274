// Shows a scene on a canvas.
import browser
import math
import ./gloss { Pen }
import ./lettering
import ./scene { Sausage, Scene, Shadow }

pub view Picture(scene: Scene, ...canvas) {
  var surface: HTMLCanvasElement? = none

  task repaint {
    restart on scene, @surface is none

    pen = @surface?.get_context("2d") else return
    paint(pen, scene)
  }

  <canvas
    width={scene.frame.width}
    height={scene.frame.height}
    on.mount={@surface = element}
    ...
  ></canvas>
}

pub fn paint(pen: Pen, scene: Scene) {
  pen.clear_rect(0, 0, scene.frame.width, scene.frame.height)
  pen.line_cap = :round
  pen.line_join = :round
  for sausage in scene.sausages {
    if sausage.finish == :glossy { gloss.paint_necks(pen, sausage) }
  }

  for sausage in scene.sausages { paint_sausage(pen, sausage) }

  lettering.paint_trails(pen, scene.trails)
  lettering.paint_labels(pen, scene.labels)

  // The rest goes behind what has been painted, so it's taken from front to back.
  pen.global_composite_operation = :destination_over
  for sausage in reverse scene.sausages {
    if sausage.finish == :ghost { gloss.paint_ghost(pen, sausage) }
  }

  for shadow in scene.shadows { paint_shadow(pen, shadow) }

  pen.global_composite_operation = :source_over
}

fn paint_sausage(pen: Pen, sausage: Sausage) {
  match sausage.finish {
    :ghost => return
    :faded => return gloss.paint_faded(pen, sausage)
    :glossy => gloss.paint_contact_shadow(pen, sausage)
    :featured => gloss.paint_outline(pen, sausage)
  }

  gloss.paint_latex(pen, sausage)
  for eye in sausage.eyes { gloss.paint_eye(pen, eye) }
}

// Not every browser can blur a shape, but each can blur a shape's shadow. So the spots are filled
// far above the canvas, and only their shadow lands on it.
fn paint_shadow(pen: Pen, shadow: Shadow) {
  (lift, flatness) = (4000.0, 0.3)
  pen.save()
  pen.shadow_color = "rgb(70 20 90 / {shadow.strength})"
  pen.shadow_blur = shadow.blur
  pen.shadow_offset_y = lift
  pen.scale(1, flatness)
  pen.begin_path()
  for spot in shadow.spots {
    y = (spot.y - lift) / flatness
    pen.move_to(spot.x + shadow.radius, y)
    pen.arc(spot.x, y, shadow.radius, 0, math.tau)
  }

  pen.fill_style = "black"
  pen.fill()
  pen.restore()
}
