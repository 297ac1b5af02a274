// Animals to start from.
import ./camera { Frame }
import ./design { Design }
import ./picture { Picture }
import ./scene
import ./sculpture { Sculpture }
import ./studio
import ./zoo

const frame = Frame { width: 220.0, height: 170.0, margin: 14.0 }

pub view Starters() {
  <div class="shelf" role="group" aria-label="Animals to start from">
    for animal in zoo.animals { <AnimalTile design={animal.design}/> }
  </div>
}

view AnimalTile(design: Design) {
  live portrait = scene.portrait(Sculpture(design), frame, camera.usual_turn)

  <button
    class="plain tile"
    aria-label="Open the {zoo.name_of(design)}"
    aria-pressed={design == studio.current}
    on.click={studio.change(design)}
  >
    <Picture scene={@portrait} aria-hidden="true"/>
    <span>{zoo.name_of(design)}</span>
  </button>
}
