// One large step at a time, for following along with a balloon in both hands.
import browser
import icons { Icon }
import widgets/dialog
import ./camera { Frame }
import ./diagram
import ./guide { Instruction }
import ./picture { Picture }
import ./scene
import ./strip { Strip }
import ./studio

const frame = Frame { width: 1400.0, height: 860.0, margin: 60.0 }
const growth_ms = 450.0

// The step that's showing, if any is. The one after the last shows the finished creature.
var number: Int? = none

pub live is_open = @number is not none
live finale = studio.instructions.size + 1

pub fn open_at(step: Int) { @number = step }

fn advance(by: Int) { @number = @number.map(step => (step + by).clamp(1, @finale)) }

// A printout hides the dialog, which can take the focus from it, and so the arrow keys.
task resume_after_printing {
  run while @is_open

  window.on_afterprint(_ => Window.focus("next-step"))
}

pub view Walkthrough() {
  shown = @number else return

  <dialog.Dialog
    class="walkthrough"
    class.with-offcuts={studio.sources.any(it => not it.is_new())}
    aria-label="Twist along"
    on.close={@number = none}
    on.keydown.left.prevent={advance(-1)}
    on.keydown.right.prevent={advance(1)}
  >
    <button class="ghost icon close" aria-label="Close" on.click={@number = none}>
      <Icon name={icons.x}/>
    </button>
    <div class="page" aria-live="polite">
      if studio.instructions.get(shown - 1) is some(instruction) {
        <LargeStep instruction={instruction}/>
      } else {
        <Finale/>
      }
    </div>
    <footer>
      <button aria-disabled={shown == 1} on.click={advance(-1)}>
        <Icon name={icons.arrow_left}/>"Back"
      </button>
      <progress aria-label="Progress" max={@finale} value={shown}></progress>
      <button
        id="next-step"
        class="primary"
        autofocus
        on.click={if shown < @finale { advance(1) } else { @number = none }}
      >
        if shown < @finale { "Next" <Icon name={icons.arrow_right}/> } else { "Done" }
      </button>
    </footer>
  </dialog.Dialog>
}

view LargeStep(instruction: Instruction) {
  var growth = 1.0
  live plan = studio.model.plan
  live picture = diagram.of_step(studio.model, instruction, frame)

  task grow {
    restart on instruction.number

    if Window.matches_media("(prefers-reduced-motion: reduce)") { return }
    @growth = 0.0
    start = await Window.next_frame()
    while @growth < 1.0 {
      now = await Window.next_frame()
      @growth = ((now - start) / growth_ms).clamp(@growth, 1.0)
    }
  }

  balloon = @plan.balloons.get(instruction.balloon - 1) else return
  source = studio.sources[instruction.balloon - 1]

  <p class="whereabouts">
    "Step {instruction.number} of {studio.instructions.size} · "
    "Balloon {instruction.balloon} of {@plan.balloons.size}, {balloon.color.name}"
  </p>
  <h2>"{instruction.title}: {instruction.step.length} cm"</h2>
  <Picture scene={diagram.partly_grown(@picture, @growth)} aria-hidden="true"/>
  <Strip balloon={balloon} source={source} stock={@plan.stock} featured={instruction.step.bubble}/>
  <p class="wording">
    if instruction.starts_balloon { "{guide.preparation(balloon, source)} " }
    {instruction.wording(source)}
  </p>
}

view Finale() {
  <p class="whereabouts">"All {studio.instructions.size} bubbles are made"</p>
  <h2>"Ta-da! One {studio.name}."</h2>
  <Picture scene={scene.portrait(studio.model, frame, camera.usual_turn)} aria-hidden="true"/>
  <p class="wording last">"Bend it into shape, draw on the eyes, and hand it over."</p>
}
