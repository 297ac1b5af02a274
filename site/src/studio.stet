// The creature that's being worked on, and its history.
import extra/undo
import ./design { Design }
import ./fitting { Fitting }
import ./guide
import ./offcuts
import ./parts { Part, Style }
import ./sculpture { Sculpture }
import ./settings
import ./verdicts
import ./zoo

var work = Fitting(zoo.animals[0].design)
pub var open_part = Part.ears

pub live current = @work.design
pub live name = zoo.name_of(@current)

// Typing a name changes nothing that has to be planned or painted again.
live pieces = @current.named("")

// The verdict on doubling needs the creature with the planner's twins and without them.
live with_twins = Sculpture(@pieces, stock: settings.stock, remedy: :double_a_bubble)
live without_twins = Sculpture(@pieces, stock: settings.stock, remedy: :add_a_balloon)

pub live model = match settings.remedy {
  :double_a_bubble => @with_twins
  :add_a_balloon => @without_twins
}

pub live doubling_verdict = verdicts.doubling_verdict(
  @with_twins.plan, @without_twins.plan, settings.remedy, settings.uses_offcuts,
)

pub live has_choices = @work.has_choices()

// Only a creature that has choices is planned again without them.
pub live choices_verdict: Text? = if @pieces.has_choices() {
  without = Sculpture(@pieces.without_choices(), stock: settings.stock, remedy: settings.remedy)
  verdicts.choices_verdict(@model.plan, without.plan, settings.uses_offcuts)
} else {
  none
}

pub live instructions = guide.instructions_for(@model.plan)
pub live sources = offcuts.sources_for(@model.plan, settings.uses_offcuts)

var history = undo.History<Fitting>.new()

// The slider or field that made the last change, until it's let go.
var gesture: Text? = none

pub live can_undo = @history.can_undo()
pub live can_redo = @history.can_redo()

pub fn open(part: Part) { @open_part = part }

// Unlike a change, this leaves nothing to undo.
pub fn start_from(first: Design) { @work = Fitting(first) }

// Opens another creature, which forgets the lengths and choices of the styles that were tried.
pub fn switch_to(other: Design) { step_to(Fitting(other)) }

pub fn choose_style(style: Style) { step_to(@work.with_style(style)) }

pub fn change(changed: Design) { step_to(@work.altered_to(changed)) }

// This is a step to undo even if all her choices were remembered ones, and the creature is the
// same.
pub fn clear_choices() {
  @gesture = none
  @history.record(@work)
  @work = @work.without_choices()
}

fn step_to(next: Fitting) {
  @gesture = none
  if next.design != @current { @history.record(@work) }
  @work = next
}

// However many changes a drag or a burst of typing makes, Undo takes them back together.
pub fn adjust(control: Str, changed: Design) {
  if changed == @current { return }
  if @gesture != control { @history.record(@work) }
  @gesture = control
  @work = @work.altered_to(changed)
}

pub fn finish_adjusting() { @gesture = none }

pub fn step_back() {
  @gesture = none
  @history.undo(edit @work)
}

pub fn step_forward() {
  @gesture = none
  @history.redo(edit @work)
}
