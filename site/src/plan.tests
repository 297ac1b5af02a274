fn red(from: Twist, to: Twist, length: BubbleLength) -> Bubble {
  Bubble { from, to, length, color: :red }
}

fn in_order(count: Int) -> List<Move> { List.filled_by(count, bubble => Move { bubble }) }

fn bubbles_by_balloon(plan: Plan) -> List<List<Int>> {
  plan.balloons.map(balloon => balloon.steps.map(step => step.bubble))
}

test "a balloon can be used to its last centimeter, and no further" {
  // The knot and the tie-off take 8 cm and the three twists take 6, which leaves 136 for the
  // bubbles.
  exact = Plan([red(0, 1, 60), red(1, 2, 60), red(2, 3, 16)], Stock {}, [in_order(3)])
  expect bubbles_by_balloon(exact) == [[0, 1, 2]]
  expect exact.balloons[0].length_used(exact.stock) == 150

  over = Plan([red(0, 1, 60), red(1, 2, 60), red(2, 3, 17)], Stock {}, [in_order(3)])
  expect bubbles_by_balloon(over) == [[0, 1], [2]]
}

test "a new color starts a new balloon" {
  blue = Bubble { from: 1, to: 2, length: 10, color: :blue }
  plan = Plan([red(0, 1, 10), blue, red(2, 3, 10)], Stock {}, [in_order(3)])
  expect plan.balloons.map(balloon => balloon.color) == [Color.red, Color.blue, Color.red]
}

test "a route is cut where it jumps to another twist" {
  bubbles = [red(0, 1, 10), red(2, 1, 10)]
  expect bubbles_by_balloon(Plan(bubbles, Stock {}, [in_order(2)])) == [[0], [1]]

  turned: List<Move> = [Move { bubble: 0 }, Move { bubble: 1, is_backward: true }]
  expect bubbles_by_balloon(Plan(bubbles, Stock {}, [turned])) == [[0, 1]]
}

test "bubbles that are repeated, unknown or forgotten are each made once" {
  route: List<Move> = [Move { bubble: 1 }, Move { bubble: 1 }, Move { bubble: 7 }]
  plan = Plan([red(0, 1, 10), red(1, 1, 20)], Stock {}, [route])
  expect bubbles_by_balloon(plan) == [[1], [0]]
}

test "an empty network needs no balloons" { expect Plan([], Stock {}, []).balloons.is_empty() }
