// The creature that's being worked on, and its history.
import extra/undo
import ./design { Design }
import ./guide
import ./parts { Part }
import ./sculpture { Sculpture }
import ./zoo

pub var current = zoo.animals[0].design
pub var open_part = Part.ears

pub live name = zoo.name_of(@current)
pub live model = Sculpture(@current.named(""))
pub live instructions = guide.instructions_for(@model.plan)

var history = undo.History<Design>.new()

// The slider or field that made the last change, until it's let go.
var gesture: Text? = none

pub live can_undo = @history.can_undo()
pub live can_redo = @history.can_redo()

pub fn open(part: Part) { @open_part = part }

pub fn change(changed: Design) {
  @gesture = none
  @history.change(edit @current, it => it = changed)
}

// However many changes a drag or a burst of typing makes, Undo takes them back together.
pub fn adjust(control: Str, changed: Design) {
  if changed == @current { return }
  if @gesture != control { @history.record(@current) }
  @gesture = control
  @current = changed
}

pub fn finish_adjusting() { @gesture = none }

pub fn step_back() {
  @gesture = none
  @history.undo(edit @current)
}

pub fn step_forward() {
  @gesture = none
  @history.redo(edit @current)
}
