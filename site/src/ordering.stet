// The order in which a plan's balloons are made.
import ./network { Bubble, Twist }
import ./plan { Move }
import ./routes { Route }

// Orders the routes so that each balloon joins on to the work so far, and no loose piece has to be
// held together. Where it can, a balloon starts from the end that's attached.
pub fn in_working_order(bubbles: [Bubble], routes: [Route]) -> List<Route> {
  var waiting: List<Route> = routes, ordered = List<Route>(), made = List<Twist>()
  while not waiting.is_empty() {
    next = waiting.find_where(route => twists_along(bubbles, route).any(twist => made.has(twist)))
    route = waiting.remove(next else 0)
    twists = twists_along(bubbles, route)
    ends_attached = not made.has(twists[0]) and made.has(twists[twists.size - 1])
    ordered.push(if ends_attached { backward(route) } else { route })
    made.extend(twists)
  }

  ordered
}

fn twists_along(bubbles: [Bubble], route: [Move]) -> List<Twist> {
  route.flat_map(move => {
    bubble = bubbles[move.bubble]
    if move.is_backward { [bubble.to, bubble.from] } else { [bubble.from, bubble.to] }
  })
}

fn backward(route: [Move]) -> Route {
  route.reversed().map(move => Move { ..move, is_backward: not move.is_backward })
}
