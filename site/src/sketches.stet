// The pictures for the step cards. There can be dozens, and every move of a slider changes them
// all, so while they're out of sight they wait for the slider to stop, or for a printout.
import browser
import ./camera { Frame }
import ./diagram
import ./scene { Scene }
import ./studio

pub const frame = Frame { width: 440.0, height: 350.0, margin: 20.0 }

var scenes = List<Scene>()

pub fn for_step(number: Int) -> Scene { @scenes.get(number - 1) else Scene { frame, sausages: [] } }

task redraw {
  restart on studio.model

  if not are_in_sight() { await sleep(250ms) }
  catch_up()
}

// This is for the browser's own Print command.
task redraw_for_paper { window.on_beforeprint(_ => catch_up()) }

// When it's the page that asks to print, nothing is painted until the printout has been made. So
// the listener above would be too late.
pub fn print_page() {
  claim before next_draw() { catch_up() returned _ }
  claim before Window.print() { catch_up() returned _ and next_draw() returned _ }

  catch_up()
  await next_draw()
  Window.print()
}

fn catch_up() {
  @scenes =
    studio.instructions.map(instruction => diagram.of_step(studio.model, instruction, frame))
}

fn are_in_sight() -> Bool {
  first = document.query_selector(".step") else return true
  first.get_bounding_client_rect().top < F64(window.inner_height)
}
