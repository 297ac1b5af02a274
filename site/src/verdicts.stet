// The two sentences that compare plans: what doubling does for a creature, and what her choices do.
import ./offcuts
import ./plan { Plan }
import ./planner { Remedy }
import ./supplies { balloons_to_take }

// Says what the planner's twins do for a creature, given its plans with and without them.
pub fn doubling_verdict(doubling: Plan, plain: Plan, remedy: Remedy, uses_offcuts: Bool) -> Text {
  // What it says is saved or added is the change in the balloons to take.
  spec saved = to_take(plain, uses_offcuts) - to_take(doubling, uses_offcuts)
  spec saves = if remedy == :double_a_bubble { "saves" } else { "would save" }
  spec adds = if remedy == :double_a_bubble { "adds" } else { "would add" }
  claim if doubling.bubbles.any(it => it.twin_of is not none and it.twins == :auto) {
    result.ends_with(" {if saved < 0 { adds } else { saves }} {amount(saved.abs(), uses_offcuts)}.")
  }

  twins = doubling.bubbles.filter(bubble => bubble.twin_of is not none and bubble.twins == :auto)
  if twins.is_empty() {
    return if plain.balloons.size == 1 {
      "This creature is a single route, so it needs neither."
    } else {
      "No doubling was found that saves this creature a balloon."
    }
  }

  which = match twins {
    [only] => "the {only.name}"
    else => "{twins.size} bubbles"
  }

  saving = new_count(plain, uses_offcuts) - new_count(doubling, uses_offcuts)
  verb = if saving < 0 { "add" } else { "save" }
  effect = if remedy == :double_a_bubble { "{verb}s" } else { "would {verb}" }
  "Doubling {which} {effect} {counted(saving.abs(), uses_offcuts)}."
}

// Says what her choices cost, given the creature's plans with and without them.
pub fn choices_verdict(with_choices: Plan, without: Plan, uses_offcuts: Bool) -> Text {
  // What it says is saved or added is the change in the balloons to take.
  spec saved = to_take(without, uses_offcuts) - to_take(with_choices, uses_offcuts)
  claim if saved > 0 { result == "Your choices save {amount(saved, uses_offcuts)}." }
  claim if saved < 0 { result == "Your choices add {amount(-saved, uses_offcuts)}." }
  claim if saved == 0 { result.starts_with("Your choices make no difference ") }

  saving = new_count(without, uses_offcuts) - new_count(with_choices, uses_offcuts)
  if saving > 0 { return "Your choices save {counted(saving, uses_offcuts)}." }
  if saving < 0 { return "Your choices add {counted(-saving, uses_offcuts)}." }
  "Your choices make no difference to the number of {noun(uses_offcuts)}s."
}

fn new_count(plan: Plan, uses_offcuts: Bool) -> Size {
  offcuts.sources_for(plan, uses_offcuts).count(it => it.is_new())
}

fn counted(count: Int, uses_offcuts: Bool) -> Text {
  one = noun(uses_offcuts)
  if count == 0 { "no {one}s" } else { count.with_noun(one, "{one}s") }
}

// Without offcuts every balloon is new, so that goes without saying.
fn noun(uses_offcuts: Bool) -> Str {
  if uses_offcuts { "new balloon" } else { "balloon" }
}

// What the list of balloons to take adds up to.
spec fn to_take(plan: Plan, uses_offcuts: Bool) -> Int {
  balloons_to_take(offcuts.sources_for(plan, uses_offcuts)).sum(((_, count)) => count)
}

spec fn amount(count: Int, uses_offcuts: Bool) -> Text {
  (one, many) = if uses_offcuts { ("new balloon", "new balloons") } else { ("balloon", "balloons") }
  if count == 0 { "no {many}" } else { count.with_noun(one, many) }
}
