// Shows a scene on a canvas.
import browser
import ./gloss { Pen }
import ./scene { Scene, Shadow }

pub view Picture(scene: Scene, ...canvas) {
  var surface: HTMLCanvasElement? = none

  task repaint {
    restart on scene, @surface is none

    pen = @surface?.get_context("2d") else return
    paint(pen, scene)
  }

  <canvas
    width={scene.frame.width}
    height={scene.frame.height}
    on.mount={@surface = element}
    ...
  ></canvas>
}

pub fn paint(pen: Pen, scene: Scene) {
  pen.clear_rect(0, 0, scene.frame.width, scene.frame.height)
  pen.line_cap = :round
  pen.line_join = :round
  for sausage in scene.sausages { gloss.paint_necks(pen, sausage) }

  for sausage in scene.sausages {
    gloss.paint_contact_shadow(pen, sausage)
    gloss.paint_latex(pen, sausage)
    for eye in sausage.eyes { gloss.paint_eye(pen, eye) }
  }

  pen.global_composite_operation = :destination_over
  for shadow in scene.shadows { paint_shadow(pen, shadow) }

  pen.global_composite_operation = :source_over
}

fn paint_shadow(pen: Pen, shadow: Shadow) {
  fade = pen.create_radial_gradient(0, 0, 0, 0, 0, 1)
  fade.add_color_stop(0, "rgb(60 20 80 / {shadow.strength})")
  fade.add_color_stop(1, "rgb(60 20 80 / 0)")
  pen.save()
  pen.translate(shadow.center.x, shadow.center.y)
  pen.scale(shadow.radius, shadow.radius * 0.26)
  pen.fill_style = fade
  pen.fill_rect(-1, -1, 2, 2)
  pen.restore()
}
