// Rows of animals to open: the ready-made ones, and the entertainer's own.
import icons { Icon }
import ./camera { Frame }
import ./design { Design }
import ./links
import ./picture { Picture }
import ./repertoire
import ./scene
import ./sculpture { Sculpture }
import ./studio
import ./zoo

pub const frame = Frame { width: 260.0, height: 200.0, margin: 18.0 }

pub view Starters() {
  <div class="shelf" role="group" aria-label="Animals to start from">
    for animal in zoo.animals { <AnimalTile design={animal.design}/> }
  </div>
}

pub view Repertoire() {
  if not repertoire.designs.is_empty() or repertoire.damage_notice is not none {
    <section class="repertoire" tabindex="-1" aria-label="Your repertoire">
      <h2>"Your repertoire"</h2>
      if repertoire.damage_notice is some(notice) {
        <p class="alert warning" role="status">{notice}</p>
      }
      <ul>
        for design in repertoire.designs key "{links.code_for(design)} {design.given_name}" {
          <li>
            <AnimalTile design={design}/>
            <button
              class="icon small remove"
              aria-label="Remove the {zoo.name_of(design)}"
              on.click={repertoire.remove(design)}
            >
              <Icon name={icons.x}/>
            </button>
          </li>
        }
      </ul>
    </section>
  }
}

view AnimalTile(design: Design) {
  live portrait = scene.portrait(Sculpture(design), frame, camera.usual_turn)

  <button
    class="plain tile"
    aria-label="Open the {zoo.name_of(design)}"
    aria-pressed={design == studio.current}
    on.click={studio.switch_to(design)}
  >
    <Picture scene={@portrait} aria-hidden="true"/>
    <span>{zoo.name_of(design)}</span>
  </button>
}
