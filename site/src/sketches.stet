// The pictures for the step cards. There can be dozens, and every move of a slider changes them
// all, so while they're out of sight they wait for the slider to stop.
import browser
import ./camera { Frame }
import ./diagram
import ./scene { Scene }
import ./studio

const frame = Frame { width: 440.0, height: 350.0, margin: 20.0 }

var scenes = List<Scene>()

pub fn for_step(number: Int) -> Scene { @scenes.get(number - 1) else Scene { frame, sausages: [] } }

task redraw {
  restart on studio.model

  if not are_in_sight() { await sleep(250ms) }
  @scenes =
    studio.instructions.map(instruction => diagram.of_step(studio.model, instruction, frame))
}

fn are_in_sight() -> Bool {
  first = document.query_selector(".step") else return true
  first.get_bounding_client_rect().top < F64(window.inner_height)
}
