// The two sentences that compare plans: what doubling does for a creature, and what her choices do.
import ./network { Remedy }
import ./offcuts
import ./plan { Plan }
import ./supplies { balloons_to_take }

// Says what the planner's twins do for a creature, given its plans with and without them. If her
// remedy is to add a balloon, it says what they would do.
pub fn doubling_verdict(
  with_twins: Plan,
  without: Plan,
  remedy: Remedy,
  uses_offcuts: Bool,
) -> Text {
  // What it says is saved or added is the change in the balloons to take.
  spec saved = to_take(without, uses_offcuts) - to_take(with_twins, uses_offcuts)
  spec saves = if remedy == :double_a_bubble { "saves" } else { "would save" }
  spec adds = if remedy == :double_a_bubble { "adds" } else { "would add" }
  claim if with_twins.bubbles.any(it => it.twin_of is not none and it.twin_choice == :auto) {
    result.ends_with(" {if saved < 0 { adds } else { saves }} {amount(saved.abs(), uses_offcuts)}.")
  }

  twins = with_twins.bubbles.filter(bubble => bubble.is_planners_twin())
  if twins.is_empty() {
    return if without.balloons.size == 1 {
      "This creature is a single route, so it needs neither."
    } else {
      "No doubling was found that saves this creature a balloon."
    }
  }

  which = match twins {
    [only] => "the {only.name}"
    else => "{twins.size} bubbles"
  }

  saving = Saving(with_twins, without, uses_offcuts)
  effect = if remedy == :double_a_bubble { "{saving.verb()}s" } else { "would {saving.verb()}" }
  "Doubling {which} {effect} {saving.in_words()}."
}

// Says what her choices cost, given the creature's plans with and without them.
pub fn choices_verdict(with_choices: Plan, without: Plan, uses_offcuts: Bool) -> Text {
  // What it says is saved or added is the change in the balloons to take.
  spec saved = to_take(without, uses_offcuts) - to_take(with_choices, uses_offcuts)
  claim if saved > 0 { result == "Your choices save {amount(saved, uses_offcuts)}." }
  claim if saved < 0 { result == "Your choices add {amount(-saved, uses_offcuts)}." }
  claim if saved == 0 { result.starts_with("Your choices make no difference ") }

  saving = Saving(with_choices, without, uses_offcuts)
  if saving.count == 0 {
    return "Your choices make no difference to the number of {saving.noun}s."
  }

  "Your choices {saving.verb()} {saving.in_words()}."
}

// How many fewer new balloons one plan takes than another, which is negative if it takes more.
type Saving { count: Int, noun: Text }

fn Saving.new(plan: Plan, other: Plan, uses_offcuts: Bool) -> Saving {
  taken = offcuts.sources_for(plan, uses_offcuts).count(it => it.is_new())
  otherwise = offcuts.sources_for(other, uses_offcuts).count(it => it.is_new())

  // Without offcuts every balloon is new, so that goes without saying.
  Saving { count: otherwise - taken, noun: if uses_offcuts { "new balloon" } else { "balloon" } }
}

fn Saving.verb(self) -> Str {
  if @count < 0 { "add" } else { "save" }
}

fn Saving.in_words(self) -> Text {
  if @count == 0 { "no {@noun}s" } else { @count.abs().with_noun(@noun, "{@noun}s") }
}

// What the list of balloons to take adds up to. This and `amount` check a Saving, so they share no
// code with it.
spec fn to_take(plan: Plan, uses_offcuts: Bool) -> Int {
  balloons_to_take(offcuts.sources_for(plan, uses_offcuts)).sum(((_, count)) => count)
}

spec fn amount(count: Int, uses_offcuts: Bool) -> Text {
  (one, many) = if uses_offcuts { ("new balloon", "new balloons") } else { ("balloon", "balloons") }
  if count == 0 { "no {many}" } else { count.with_noun(one, many) }
}
