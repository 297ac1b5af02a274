// Decides what each of a plan's balloons is made from: a new one, or what an earlier one left over.
import ./color { Color }
import ./plan { Balloon, Plan }

// What she picks up to make a balloon. Balloons are numbered from 1, as in the instructions.
pub data Source {
  color: Color,
  length: Int,
  // The balloon that left it over, unless it's new.
  offcut_of: Int? = none,
  // The balloon that's made from what this one leaves, if any is.
  kept_for: Int? = none,
}

pub fn Source.is_new(self) -> Bool { @offcut_of is none }

// Gives a source for each balloon, in the plan's order.
pub fn sources_for(plan: Plan, uses_offcuts: Bool) -> List<Source> {
  var sources = List<Source>()
  for balloon in plan.balloons {
    var source = Source { color: balloon.color, length: plan.stock.length }
    if uses_offcuts and shortest_offcut(balloon, plan, sources) is some((giver, length)) {
      source = Source { ..source, length, offcut_of: giver + 1 }
      sources[giver].kept_for = sources.size + 1
    }

    sources.push(source)
  }

  sources
}

// The index of the balloon whose offcut suits this one best, and that offcut's length.
fn shortest_offcut(balloon: Balloon, plan: Plan, earlier: [Source]) -> (Int, Int)? {
  needed = balloon.length_used(plan.stock)
  var best: (Int, Int)? = none
  for i, source in earlier {
    giver = plan.balloons[i]
    length = source.length - giver.length_used(plan.stock)
    if source.kept_for is not none or length < needed or not can_share(giver, balloon) { continue }
    if best is some((_, shortest)) and shortest <= length { continue }
    best = (i, length)
  }

  best
}

// A part with Own balloon is treated as if no other had its color.
fn can_share(one: Balloon, other: Balloon) -> Bool {
  one.color == other.color and one.steps[0].owner == other.steps[0].owner
}
