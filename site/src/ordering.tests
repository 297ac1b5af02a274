import ./design { Design, Piece }
import ./network { Remedy, Stock }
import ./plan { Plan }
import ./planner { plan_for }
import ./specimens { drawn_design, drawn_with_choices, plan_of, red }

test "each balloon starts where it joins the work so far" {
  far = Bubble { from: 3, to: 2, length: 10, color: :blue }
  near = Bubble { from: 2, to: 1, length: 10, color: :lime }
  plan = plan_for([red(0, 1, 10), far, near], Stock {}, :add_a_balloon)
  expect plan.steps().map(step => (step.start, step.end)) == [(0, 1), (1, 2), (2, 3)]
}

fn expect_balloons_to_join(plan: Plan) {
  var made = Set<Twist>()
  for i, balloon in plan.balloons {
    twists = balloon.steps.flat_map(step => [step.start, step.end])
    expect i == 0 or twists.any(twist => made.has(twist))
    expect made.has(twists[0]) or not made.has(twists[twists.size - 1])
    for twist in twists { made.add(twist) }
  }
}

test "a later balloon joins on to the work, and from its knot if either end can" (
  seed: u64,
  changes: List<Piece>,
  stock: Stock,
  remedy: Remedy,
  has_choices: Bool,
) {
  few_colors = if has_choices { drawn_with_choices(seed) } else { drawn_design(seed) }
  expect_balloons_to_join(plan_of(few_colors, stock: stock, remedy: remedy))

  many_colors = Design(:red, changes: changes)
  expect_balloons_to_join(plan_of(many_colors, stock: stock))
}
