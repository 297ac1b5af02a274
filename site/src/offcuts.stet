// Decides what each of a plan's balloons is made from: a new one, or what an earlier one left over.
import ./color { Color }
import ./plan { Balloon, Plan }

// What she picks up to make a balloon. Balloons are numbered from 1, as in the instructions.
pub data Source {
  color: Color,
  length: Int,
  // The balloon that left it over, unless it's new.
  offcut_of: Int? = none,
  // The balloon that's made from what this one leaves, if any is.
  kept_for: Int? = none,
}

pub fn Source.is_new(self) -> Bool { @offcut_of is none }

// Gives a source for each balloon, in the plan's order.
pub fn sources_for(plan: Plan, uses_offcuts: Bool) -> List<Source> {
  claim result.size == plan.balloons.size
  claim every i, it in result { it.color == plan.balloons[i].color }

  // With the box unchecked, every balloon is new, and nothing is kept.
  claim if not uses_offcuts {
    every it in result { it.offcut_of is none and it.kept_for is none }
  }

  // She's never sent for an offcut that isn't there yet, is too short, or has been used.
  claim every i in 0..result.size { is_there(plan, result, i) }
  claim every i, it in result { plan.balloons[i].length_used(plan.stock) <= it.length }
  claim every i, it in result {
    every j in 0..i { it.offcut_of is none or it.offcut_of != result[j].offcut_of }
  }

  // Offcuts never leave a color off the list of balloons to take.
  claim every it in result { has_new_balloon(result, it.color) }

  // She keeps an offcut just when a balloon is made from it, and for that balloon.
  claim keeps_what_is_taken(result)

  // A balloon is new only if no offcut would do. It takes the shortest, and the earliest on a tie.
  claim if uses_offcuts {
    every i in 0..result.size { is_best(plan, result, i) }
  }

  var sources = List<Source>()
  for balloon in plan.balloons {
    invariant every i in 0..sources.size { is_there(plan, sources, i) }
    invariant every i, it in sources { plan.balloons[i].length_used(plan.stock) <= it.length }
    invariant every it in sources { has_new_balloon(sources, it.color) }
    invariant keeps_what_is_taken(sources)
    invariant if uses_offcuts {
      every i in 0..sources.size { is_best(plan, sources, i) }
    }

    var source = Source { color: balloon.color, length: plan.stock.length }
    if uses_offcuts and shortest_offcut(balloon, plan, sources) is some((giver, length)) {
      source = Source { ..source, length, offcut_of: giver + 1 }
      sources[giver].kept_for = sources.size + 1
    }

    sources.push(source)
  }

  sources
}

// Balloon i is made from a whole new one, or from just what an earlier one of its kind left.
spec fn is_there(plan: Plan, sources: [Source], i: Int) -> Bool {
  giver = sources[i].offcut_of else return sources[i].length == plan.stock.length
  1 <= giver <= i
    and is_same_kind(plan, giver - 1, i)
    and sources[i].length == left_by(plan, sources, giver - 1)
}

spec fn has_new_balloon(sources: [Source], color: Color) -> Bool {
  any it in sources { it.offcut_of is none and it.color == color }
}

spec fn keeps_what_is_taken(sources: [Source]) -> Bool {
  every i, it in sources {
    (if it.kept_for is some(taker) {
      1 <= taker <= sources.size and sources[taker - 1].offcut_of == i + 1
    })
      and (if it.offcut_of is some(giver) {
        1 <= giver <= i and sources[giver - 1].kept_for == i + 1
      })
  }
}

spec fn is_best(plan: Plan, sources: [Source], i: Int) -> Bool {
  every j in 0..i {
    if would_do(plan, sources, j, i) {
      sources[i].offcut_of is some(giver)
        and (sources[i].length, giver) <= (left_by(plan, sources, j), j + 1)
    }
  }
}

// What balloon j leaves is of the right kind and long enough for balloon i, and is still unused.
spec fn would_do(plan: Plan, sources: [Source], j: Int, i: Int) -> Bool {
  is_same_kind(plan, j, i)
    and left_by(plan, sources, j) >= plan.balloons[i].length_used(plan.stock)
    and every k in 0..i { sources[k].offcut_of != j + 1 }
}

spec fn left_by(plan: Plan, sources: [Source], i: Int) -> Int {
  sources[i].length - plan.balloons[i].length_used(plan.stock)
}

// They're of one color, and if either is for a part with Own balloon, both are for that part.
spec fn is_same_kind(plan: Plan, i: Int, j: Int) -> Bool {
  plan.balloons[i].color == plan.balloons[j].color and every one in plan.balloons[i].steps {
    every other in plan.balloons[j].steps { one.owner == other.owner }
  }
}

// The index of the balloon whose offcut suits this one best, and that offcut's length.
fn shortest_offcut(balloon: Balloon, plan: Plan, earlier: [Source]) -> (Int, Int)? {
  claim is_shortest(result, balloon, plan, earlier, earlier.size)

  needed = balloon.length_used(plan.stock)
  var best: (Int, Int)? = none
  for i, source in earlier {
    invariant is_shortest(best, balloon, plan, earlier, i)

    giver = plan.balloons[i]
    length = source.length - giver.length_used(plan.stock)
    if source.kept_for is not none or length < needed or not can_share(giver, balloon) { continue }
    if best is some((_, shortest)) and shortest <= length { continue }
    best = (i, length)
  }

  best
}

// It's the best for this balloon of what the first `count` balloons leave.
spec fn is_shortest(
  best: (Int, Int)?,
  balloon: Balloon,
  plan: Plan,
  earlier: [Source],
  count: Int,
) -> Bool {
  (giver, length) = best
    else return every j in 0..count { not is_usable(balloon, plan, earlier, j) }
  0 <= giver < count
    and is_usable(balloon, plan, earlier, giver)
    and length == left_by(plan, earlier, giver)
    and every j in 0..count {
      if is_usable(balloon, plan, earlier, j) { (length, giver) <= (left_by(plan, earlier, j), j) }
    }
}

spec fn is_usable(balloon: Balloon, plan: Plan, earlier: [Source], j: Int) -> Bool {
  earlier[j].kept_for is none
    and can_share(plan.balloons[j], balloon)
    and left_by(plan, earlier, j) >= balloon.length_used(plan.stock)
}

// A part with Own balloon is treated as if no other had its color.
fn can_share(one: Balloon, other: Balloon) -> Bool {
  one.color == other.color and one.steps[0].owner == other.steps[0].owner
}
