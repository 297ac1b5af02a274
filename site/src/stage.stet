// The portrait, which can be turned by dragging, and whose parts can be picked by clicking.
import icons { Icon }
import ./camera { Frame, Point, usual_turn }
import ./diagram
import ./picture { Picture }
import ./scene
import ./studio
import ./walkthrough
import ./zoo

pub const frame = Frame { width: 1500.0, height: 1000.0, margin: 95.0 }

// A press that moves less than this many pixels is a click.
const click_slop = 5.0

type Grip { pointer: Int, x: F64, turn: F64, is_drag: Bool = false }

pub var turn = usual_turn
var grip: Grip? = none
var shows_routes = false

live portrait = scene.portrait(studio.model, frame, @turn)
live picture = if @shows_routes { diagram.of_routes(studio.model, @portrait) } else { @portrait }

fn take_hold(event: PointerEvent) {
  if event.button == 0 { @grip = Grip { pointer: event.id, x: event.x, turn: @turn } }
}

fn drag(event: PointerEvent) {
  held = @grip else return
  moved = event.x - held.x
  if event.id != held.pointer or (moved.abs() < click_slop and not held.is_drag) { return }
  @grip = Grip { ..held, is_drag: true }
  @turn = held.turn + 5.0 * moved / event.width
}

fn let_go(event: PointerEvent) {
  held = @grip else return
  if event.id != held.pointer { return }
  @grip = none
  if held.is_drag { return }
  point = Point { x: event.x, y: event.y } * (frame.width / event.width)
  if @portrait.part_at(point) is some(part) { studio.open(part) }
}

pub view Stage() {
  live plan = studio.model.plan

  <section class="stage panel" aria-label="Portrait">
    <header>
      <label class="name">
        <Icon name={icons.pencil}/>
        <input
          aria-label="Name"
          maxlength="40"
          placeholder={zoo.suggested_name(studio.current)}
          value={studio.current.given_name}
          on.input={studio.adjust("name", studio.current.named(value))}
          on.change={studio.finish_adjusting()}
        />
      </label>
      <a class="tally" href="#recipe" on.click.prevent={Window.scroll_to("recipe")}>
        "{@plan.balloons.size.with_noun("balloon", "balloons")} · {@plan.bubbles.size} bubbles"
        <Icon name={icons.arrow_down}/>
      </a>
    </header>
    <div
      class="turntable"
      tabindex="0"
      role="group"
      aria-label="Turntable. Use the left and right arrows to turn it."
      on.pointerdown={take_hold(event)}
      on.pointermove={drag(event)}
      on.pointerup={let_go(event)}
      on.pointercancel={@grip = none}
      on.keydown.left.prevent={@turn -= 0.26}
      on.keydown.right.prevent={@turn += 0.26}
    >
      <Picture
        scene={@picture}
        id="portrait"
        role="img"
        aria-label="Portrait of the {studio.name}"
      />
    </div>
    <footer>
      <small>
        if @shows_routes {
          "Each line is one balloon, and each number is a step."
        } else {
          "Drag to turn it. Click a bubble to change that part."
        }
      </small>
      if @turn != usual_turn {
        <button class="ghost small" on.click={@turn = usual_turn}>
          <Icon name={icons.rotate_ccw}/>"Turn it back"
        </button>
      }
      <button
        class="small"
        aria-pressed={@shows_routes}
        on.click={@shows_routes = not @shows_routes}
      >
        <Icon name={icons.route}/>"Routes"
      </button>
      <button class="small" on.click={walkthrough.open_at(1)}>
        <Icon name={icons.play}/>"Twist along"
      </button>
    </footer>
  </section>
}
