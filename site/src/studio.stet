// All that follows from the open creature and her settings, and the ways to change that creature.
import ./design { Design }
import ./fitting { Fitting }
import ./guide
import ./history
import ./offcuts
import ./parts { Part, Style }
import ./sculpture { Sculpture }
import ./settings
import ./verdicts
import ./zoo

pub var open_part = Part.ears

pub live current = history.work.design
pub live name = zoo.name_of(@current)

// Typing a name changes nothing that has to be planned or painted again.
live pieces = @current.named("")

// The verdict on doubling needs the creature with the planner's twins and without them.
live with_twins = Sculpture(@pieces, stock: settings.stock, remedy: :double_a_bubble)
live without_twins = Sculpture(@pieces, stock: settings.stock, remedy: :add_a_balloon)

pub live model = match settings.remedy {
  :double_a_bubble => @with_twins
  :add_a_balloon => @without_twins
}

pub live doubling_verdict = verdicts.doubling_verdict(
  @with_twins.plan, @without_twins.plan, settings.remedy, settings.uses_offcuts,
)

pub live has_choices = history.work.has_choices()

// Only a creature that has choices is planned again without them.
pub live choices_verdict: Text? = if @pieces.has_choices() {
  without = Sculpture(@pieces.without_choices(), stock: settings.stock, remedy: settings.remedy)
  verdicts.choices_verdict(@model.plan, without.plan, settings.uses_offcuts)
} else {
  none
}

pub live instructions = guide.instructions_for(@model.plan)
pub live sources = offcuts.sources_for(@model.plan, settings.uses_offcuts)

pub fn open(part: Part) { @open_part = part }

pub fn start_from(first: Design) { history.perform(:start_from(first)) }

// Opens another creature, which forgets the lengths and choices of the styles that were tried.
pub fn switch_to(other: Design) { history.perform(:change_to(Fitting(other))) }

pub fn choose_style(style: Style) { history.perform(:change_to(history.work.with_style(style))) }

pub fn change(changed: Design) {
  history.perform(:change_to(history.work.altered_to(changed)))
}

pub fn clear_choices() { history.perform(:clear_choices) }

pub fn adjust(control: Str, changed: Design) { history.perform(:adjust(control, changed)) }

pub fn finish_adjusting() { history.perform(:let_go) }
