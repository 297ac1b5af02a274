import ./specimens { red }

fn in_order(count: Int) -> List<Move> { List.filled_by(count, bubble => Move { bubble }) }

fn bubbles_by_balloon(plan: Plan) -> List<List<Int>> {
  plan.balloons.map(balloon => balloon.steps.map(step => step.bubble))
}

test "a balloon can be used to its last centimeter, and no further" {
  // The knot and the tie-off take 8 cm and the three twists take 6, which leaves 136 for the
  // bubbles.
  exact = Plan([red(0, 1, 60), red(1, 2, 60), red(2, 3, 16)], Stock {}, [in_order(3)])
  expect bubbles_by_balloon(exact) == [[0, 1, 2]]
  expect exact.balloons[0].length_used(exact.stock) == 150

  over = Plan([red(0, 1, 60), red(1, 2, 60), red(2, 3, 17)], Stock {}, [in_order(3)])
  expect bubbles_by_balloon(over) == [[0, 1], [2]]
}

test "a new color starts a new balloon" {
  blue = Bubble { from: 1, to: 2, length: 10, color: :blue }
  plan = Plan([red(0, 1, 10), blue, red(2, 3, 10)], Stock {}, [in_order(3)])
  expect plan.balloons.map(balloon => balloon.color) == [Color.red, Color.blue, Color.red]
}

test "a route is cut where it jumps to another twist" {
  bubbles = [red(0, 1, 10), red(2, 1, 10)]
  expect bubbles_by_balloon(Plan(bubbles, Stock {}, [in_order(2)])) == [[0], [1]]

  turned: List<Move> = [Move { bubble: 0 }, Move { bubble: 1, is_backward: true }]
  expect bubbles_by_balloon(Plan(bubbles, Stock {}, [turned])) == [[0, 1]]
}

test "bubbles that are repeated, unknown or forgotten are each made once" {
  route: List<Move> = [Move { bubble: 1 }, Move { bubble: 1 }, Move { bubble: 7 }]
  plan = Plan([red(0, 1, 10), red(1, 1, 20)], Stock {}, [route])
  expect bubbles_by_balloon(plan) == [[1], [0]]
}

test "an empty network needs no balloons" { expect Plan([], Stock {}, []).balloons.is_empty() }

test "routes that would split a bundle are passed over, and it gets a balloon of its own" {
  bubbles = [red(0, 1, 10), red(1, 2, 20), red(2, 1, 20), red(1, 2, 20), red(2, 3, 10)]
  routes: List<List<Move>> = [in_order(3), [Move { bubble: 3 }, Move { bubble: 4 }]]
  plan = Plan(bubbles, Stock {}, routes)
  expect bubbles_by_balloon(plan) == [[0], [1, 2, 3], [4]]
  expect plan.balloons[1].steps.map(step => step.end) == [2, 1, 2]
}

test "a bundle is split only if it's too long for one balloon" {
  // The pair takes 4 + 47 + 47 + 4 cm.
  pair = [red(0, 1, 45), red(0, 1, 45)]
  apart: List<List<Move>> = [[Move { bubble: 0 }], [Move { bubble: 1 }]]
  expect bubbles_by_balloon(Plan(pair, Stock { length: 102 }, apart)) == [[0, 1]]
  expect bubbles_by_balloon(Plan(pair, Stock { length: 101 }, apart)) == [[0], [1]]
}

test "a part with its own balloon starts a new one, and so does what follows it" {
  ears = [1, 2].map(_ => Bubble { ..red(1, 2, 10), owner: :ears })
  route: List<Move> = in_order(2) + [Move { bubble: 2, is_backward: true }, Move { bubble: 3 }]
  plan = Plan([red(0, 1, 10)] + ears + [red(1, 3, 10)], Stock {}, [route])
  expect bubbles_by_balloon(plan) == [[0], [1, 2], [3]]
}
