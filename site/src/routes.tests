import random
import ./fewest { fewest_balloons }
import ./plan { Plan }
import ./specimens { red }
import ./twins { indexes }

fn routes_for(bubbles: [Bubble], stock: Stock = Stock {}) -> List<Route> {
  find_routes(bubbles, indexes(bubbles), stock, bubbles.size) else panic("there's always a way")
}

test "a route doubles back for a pair of ears before it goes down the neck" {
  neck_listed_first = [red(0, 1), red(1, 3), red(1, 2), red(1, 2)]
  routes = routes_for(neck_listed_first)
  expect routes.map(route => route.map(move => move.bubble)) == [[0, 2, 3, 1]]
}

test "a star with four points takes two routes, and can't be done in one" {
  star = [red(0, 1), red(0, 2), red(0, 3), red(0, 4)]
  expect routes_for(star).size == 2
  expect find_routes(star, indexes(star), Stock {}, 1) is none
}

test "loops are shared out so that they fill the balloons" {
  // Taken in order, 60 + 60 would leave 70 + 70 + 12 + 12, which is too much for a second balloon.
  loops = [60, 60, 70, 70, 10, 10].map(length => red(0, 0, length))
  expect routes_for(loops, stock: Stock { length: 154 }).size == 2
}

test "a pair stays on one route, though splitting it would save a balloon" {
  // Each leg would fit with one of the long bubbles, but both don't fit with either.
  bubbles = [red(0, 1, 60), red(1, 2, 20), red(1, 2, 20), red(1, 3, 60)]
  expect routes_for(bubbles, stock: Stock { length: 100 }).size == 3
}

test "a route may leave a pair half made, and come back to it" {
  leg_paws_leg = [red(0, 1), red(1, 2), red(1, 2), red(2, 2), red(2, 2), red(1, 3)]
  expect routes_for(leg_paws_leg).map(route => route.map(move => move.bubble))
    == [[0, 1, 3, 4, 2, 5]]
}

test "stretches are split by color and by gaps" {
  blue = Bubble { from: 1, to: 2, length: 10, color: :blue }
  bubbles = [red(0, 1), blue, red(2, 3), red(4, 0)]
  expect stretches(bubbles, indexes(bubbles)) == [[0, 3], [1], [2]]
}

type SmallTwist = Int where 0 <= it <= 3
type Sketch = List<(SmallTwist, SmallTwist, network.BubbleLength)> where it.size <= 5

// Tries every order and direction of the bubbles, and returns the fewest new balloons needed.
fn fewest_by_brute_force(
  made: [Bubble],
  left: [Bubble],
  at: Twist,
  room: Int,
  stock: Stock,
) -> Int {
  if left.is_empty() { return 0 }
  may_end = not made.any(one => {
    bundle = (made + left).filter(it => one.from != one.to and it.joins(one.from, one.to))
    fits = 4 + bundle.sum(it => it.length + stock.twist_allowance) + 4 <= stock.length
    fits and bundle.any(it => left.has(it))
  })

  var best = 99
  for i, bubble in left {
    (done, rest) = (made + [bubble], left[..i] + left[i + 1..])
    cost = bubble.length + stock.twist_allowance
    for (start, end) in [(bubble.from, bubble.to), (bubble.to, bubble.from)] {
      if start == at and cost <= room {
        best = min(best, fewest_by_brute_force(done, rest, end, room - cost, stock))
      }

      if may_end {
        fresh = stock.length - 4 - 4 - cost
        best = min(best, 1 + fewest_by_brute_force(done, rest, end, fresh, stock))
      }
    }
  }

  best
}

test "a small network gets the fewest balloons possible" (sketch: Sketch, stock: Stock) {
  bubbles = sketch.map(((from, to, length)) => red(from, to, length))
  routes = routes_for(bubbles, stock: stock)
  expect routes.size == fewest_by_brute_force([], bubbles, 0, 0, stock)

  // The solver that judges whole creatures agrees.
  expect fewest_balloons(bubbles, stock) == routes.size

  // The plan finds nothing to cut or add.
  followed =
    Plan(bubbles, stock, routes).balloons.map(balloon => balloon.steps.map(step => step.bubble))
  expect followed == routes.map(route => route.map(move => move.bubble))
}

test "a single route is found even when the first turn that's tried leads into a maze" {
  // The triangle has to come before the ten loops at the far end of the first bubble.
  var bubbles: List<Bubble> = [red(0, 1, 3), red(1, 2, 3), red(1, 3, 3), red(3, 4, 3), red(4, 1, 3)]
  for length in 3..13 { bubbles.push(red(2, 2, length)) }

  expect routes_for(bubbles).size == 1
}

type Walk = List<(Twist, Length)> where 1 <= it.size <= 26
type Length = Int where 3 <= it <= 5

test "a network that was laid down in one walk gets one route" (walk: Walk, seed: u64) {
  var bubbles = List<Bubble>(), at: Twist = 0, rng = random.new(seed)
  for (twist, length) in walk {
    bubbles.push(red(at, twist % 12, length))
    at = twist % 12
  }

  rng.shuffle(edit bubbles)
  expect routes_for(bubbles, stock: Stock { length: 160, twist_allowance: 1 }).size == 1
}
