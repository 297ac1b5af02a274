// The creature that's being worked on, and its steps of Undo. It can change only through `perform`.
import extra/undo
import ./design { Design }
import ./fitting { Fitting }
import ./zoo

pub type Act =
  | start_from(Design)
  | change_to(Fitting)
  | clear_choices
  // One of the many changes that a drag or a burst of typing makes, until she lets go.
  | adjust(control: Text, design: Design)
  | let_go
  | undo
  | redo

pub var work = Fitting(zoo.animals[0].design)
var steps = undo.History<Fitting>.new()

// The slider or field that the last act adjusted, if that's what it did.
var gesture: Text? = none

pub live can_undo = @steps.can_undo()
pub live can_redo = @steps.can_redo()

// This is the whole rule for what makes a step of Undo.
fn begins_step(act: Act) -> Bool {
  match act {
    // Choosing what's already chosen leaves nothing to undo.
    :change_to(next) => next.design != @work.design
    // Even if the creature stays the same, Undo has her remembered choices to bring back.
    :clear_choices => true
    // A whole drag, or a burst of typing, is one step.
    :adjust(control, _) => @gesture != control
    :start_from(_) | :let_go | :undo | :redo => false
  }
}

pub fn perform(take act: Act) {
  // An adjustment that changes nothing neither begins a gesture nor ends one.
  if act is :adjust(_, design) and design == @work.design { return }

  if begins_step(act) { @steps.record(@work) }
  @gesture = if act is :adjust(control, _) { control } else { none }
  match take act {
    :start_from(design) => @work = Fitting(design)
    :change_to(next) => @work = next
    :clear_choices => @work = @work.without_choices()
    :adjust(_, design) => @work = @work.altered_to(design)
    :let_go => {}
    :undo => @steps.undo(edit @work)
    :redo => @steps.redo(edit @work)
  }
}
