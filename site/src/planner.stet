// Plans a whole creature: which bubbles to double, the routes, and the order of the balloons.
import ./her_twins { doubled_by_her, is_set_at_always }
import ./network { Bubble, Remedy, Stock, stands_alone }
import ./ordering { in_working_order }
import ./plan { Plan }
import ./proposal { is_allowed, propose }
import ./twins { can_be_doubled, twin_count, with_twins }

// `designed` has the creature's own bubbles, and no twin.
pub fn plan_for(designed: [Bubble], stock: Stock, remedy: Remedy) -> Plan {
  claim result.stock == stock

  // The plan has the creature's own bubbles, and anything more is a twin of one of them.
  claim result.bubbles.size >= designed.size and result.bubbles[..designed.size] == designed
  claim every extra in result.bubbles[designed.size..] { is_twin(extra, designed) }
  claim if remedy == :add_a_balloon {
    every extra in result.bubbles[designed.size..] { extra.twin_choice == :always }
  }

  // A twin never turns a loop into two, or a pair of legs into three.
  claim every extra in result.bubbles[designed.size..] {
    extra.twin_of is some(index) and stands_alone(designed, index)
  }

  // No set of matching bubbles is partly doubled.
  spec extras = result.bubbles[designed.size..]
  claim every i, one in designed {
    every j, other in designed {
      if one.matches(other) { twin_count(extras, i) == twin_count(extras, j) }
    }
  }

  // Never gives a bubble no twins, and Always gives it exactly one.
  claim every i, bubble in designed {
    if bubble.twin_choice == :never { twin_count(extras, i) == 0 }
  }

  claim every i, bubble in designed {
    if is_set_at_always(bubble, designed) and can_be_doubled(designed, i) {
      twin_count(extras, i) == 1
    }
  }

  // A twin that she didn't ask for is never too long to come from its original's balloon.
  claim every extra in extras {
    extra.twin_choice == :always
      or 4 + 2 * (extra.length + stock.twist_allowance) + 4 <= stock.length
  }

  hers = doubled_by_her(designed)
  with_hers = with_twins(designed, hers)
  proposal = propose(with_hers, stock, remedy)

  // The proposal was made with her twins there, but the claims are about the bubbles without them.
  proof allowed_without_hers(proposal.doubled, designed, with_hers, stock)

  bubbles = with_twins(designed, hers + proposal.doubled)
  Plan(bubbles, stock, in_working_order(bubbles, proposal.routes))
}

spec fn is_twin(extra: Bubble, designed: [Bubble]) -> Bool {
  index = extra.twin_of else return false
  original = designed.get(index) else return false
  extra == Bubble { ..original, twin_of: extra.twin_of }
}

// What the planner may double once her twins are there, it may double without them.
proof fn allowed_without_hers(
  doubled: [Int],
  designed: [Bubble],
  with_hers: [Bubble],
  stock: Stock,
) {
  require designed.is_prefix_of(with_hers) and is_allowed(doubled, with_hers, stock)
  require every extra in with_hers[designed.size..] { extra.twin_choice == :always }
  claim is_allowed(doubled, designed, stock)

  prove with_hers == designed + with_hers[designed.size..]
}
