// Finds continuous routes through a network, one for each balloon. What it finds is only a
// suggestion, which `Plan.new` holds to the rules.
import ./network { Bubble, Stock, Twist, TwistSet, only }
import ./plan { Move }

pub type Route = List<Move>

// How many dead ends to explore before settling for one more balloon. The page plans again at each
// move of a slider, so the search can't take long.
pub const full_patience = 300

// Returns routes that cover the chosen bubbles, which must all be one color, and split no bundle
// that fits on a balloon. There are as few as it can find, and it's none if that would be more than
// `limit`.
pub fn find_routes(
  bubbles: [Bubble],
  chosen: [Int],
  stock: Stock,
  limit: Int,
  patience: Int = full_patience,
) -> List<Route>? {
  // Loops are tried first, and a twin along with its original.
  remaining =
    chosen.sorted_by(index => (not bubbles[index].is_loop(), bubbles[index].twin_of else index))
  fewest = fewest_conceivable(bubbles, chosen, stock)
  if fewest > limit { return none }

  partners = List.filled_by(bubbles.size, index => {
    chosen.filter(it => it != index and bubbles[index].stays_with(bubbles[it], bubbles, stock))
  })

  for balloons in fewest..=limit {
    var search = Search { bubbles, partners, stock, patience }
    if search.cover(remaining, balloons) is some(routes) { return routes }
  }

  none
}

// Splits the chosen bubbles into stretches, each of one color and all joined together. A part with
// its own balloon counts as another color. No route can leave its stretch.
pub fn stretches(bubbles: [Bubble], chosen: [Int]) -> List<List<Int>> {
  var found = List<List<Int>>(), rest: List<Int> = chosen
  while not rest.is_empty() {
    seed = bubbles[rest[0]]
    var reached = only(seed.from)
    loop {
      before = reached
      for index in rest {
        bubble = bubbles[index]
        if is_reached(bubble, seed, reached) { reached |= ends_of(bubble) }
      }

      if reached == before { break }
    }

    found.push(rest.filter(index => is_reached(bubbles[index], seed, reached)))
    rest.retain(index => not is_reached(bubbles[index], seed, reached))
  }

  found
}

fn ends_of(bubble: Bubble) -> TwistSet { only(bubble.from) | only(bubble.to) }

fn is_reached(bubble: Bubble, seed: Bubble, reached: TwistSet) -> Bool {
  (ends_of(bubble) & reached) != 0 and bubble.can_share_balloon(seed)
}

// The twists at which an odd number of the chosen bubbles end. A route that passes through a twist
// uses two ends, so some balloon has to start or finish at each of these.
pub fn odd_twists(bubbles: [Bubble], chosen: [Int]) -> TwistSet {
  var odd: TwistSet = 0
  for index in chosen { odd ^= only(bubbles[index].from) ^ only(bubbles[index].to) }

  odd
}

// Each stretch needs a balloon for every two odd twists, and enough balloons for its length.
fn fewest_conceivable(bubbles: [Bubble], chosen: [Int], stock: Stock) -> Int {
  stretches(bubbles, chosen).sum(stretch => {
    balloons_for(odd_twists(bubbles, stretch), length_of(bubbles, stretch, stock), stock)
  })
}

fn balloons_for(odd: TwistSet, length: Int, stock: Stock) -> Int {
  max(odd.count_ones() / 2, length.ceil_div(stock.room()))
}

// How much balloon the chosen bubbles take, with a twist after each.
pub fn length_of(bubbles: [Bubble], chosen: [Int], stock: Stock) -> Int {
  chosen.sum(index => bubbles[index].length + stock.twist_allowance)
}

// A bubble's `partners` are the others that have to come from its balloon.
type Search {
  bubbles: [Bubble],
  partners: [List<Int>],
  stock: Stock,
  patience: Int,
  dead_ends: Set<Position> = Set(),
}

// A moment partway along a balloon. `room` is what's left of it, and `spare` is how many more
// balloons may be used after it. It can't end until it has made the rest of each bundle that it has
// begun, which are `owed`.
type Position { twist: Twist, remaining: List<Int>, owed: List<Int> = [], room: Int, spare: Int }

fn Search.cover(edit self, remaining: [Int], balloons: Int) -> List<Route>? {
  if remaining.is_empty() { return List<Route>() }
  if fewest_conceivable(@bubbles, remaining, @stock) > balloons { return none }

  room = @stock.room()
  for twist in starting_twists(@bubbles, remaining) {
    start = Position { twist, remaining: copy remaining, room, spare: balloons - 1 }
    if @extend([], start) is some(routes) { return routes }
  }

  none
}

// Some route has to start at an odd twist, so if there is one, no other start needs trying. A
// loose end, such as the nose, is the natural one to choose.
fn starting_twists(bubbles: [Bubble], remaining: [Int]) -> List<Twist> {
  var twists = List<Twist>()
  for index in remaining {
    for twist in [bubbles[index].from, bubbles[index].to] {
      if not twists.has(twist) { twists.push(twist) }
    }
  }

  odd_set = odd_twists(bubbles, remaining)
  odd = twists.filter(twist => (only(twist) & odd_set) != 0)
  loosest = odd.min_by(twist => (remaining.count(index => bubbles[index].touches(twist)), twist))
  if loosest is some(twist) { [twist] } else { twists }
}

// Tries both ending this route here and going on with it, whichever looks better first.
fn Search.extend(edit self, route: [Move], here: Position) -> List<Route>? {
  if @dead_ends.size >= @patience or @dead_ends.has(here) { return none }

  // Only a move to another twist can cut bubbles off.
  has_moved = route.last() is some(last) and not @bubbles[last.bubble].is_loop()
  if has_moved and @is_hopeless(here) { return none }

  for is_ending in if @is_good_end(here) { [true, false] } else { [false, true] } {
    found = if is_ending { @end_route(route, here) } else { @go_on(route, here) }
    if found is not none { return found }
  }

  @dead_ends.add(here)
  none
}

// Whether what's left needs more balloons than are spare, even if the one in hand does all it can.
// That one can only help in the stretch that it has reached. With none spare, this refuses every
// wrong turn at once, so a single route is found however little patience there is.
fn Search.is_hopeless(self, here: Position) -> Bool {
  var needed = 0
  for stretch in stretches(@bubbles, here.remaining) {
    (odd, length) = (odd_twists(@bubbles, stretch), length_of(@bubbles, stretch, @stock))
    if stretch.any(index => @bubbles[index].touches(here.twist)) {
      needed += balloons_for(odd ^ only(here.twist), length - here.room, @stock)
    } else if here.owed.any(index => stretch.has(index)) {
      // It has begun a bundle that it can't get back to.
      return true
    } else {
      needed += balloons_for(odd, length, @stock)
    }
  }

  needed > here.spare
}

// A balloon is best ended at a junction, once it has done its share. Then a pair of wings gets a
// balloon each, and no balloon is opened for a last scrap.
fn Search.is_good_end(self, here: Position) -> Bool {
  used = @stock.room() - here.room
  still_needed = length_of(@bubbles, here.remaining, @stock)
  is_junction = @bubbles.count(bubble => bubble.touches(here.twist)) > 2
  is_junction and still_needed <= used * here.spare
}

fn Search.end_route(edit self, route: [Move], here: Position) -> List<Route>? {
  if route.is_empty() or not here.owed.is_empty() { return none }
  var routes = try @cover(here.remaining, here.spare)
  routes.insert(0, route)
  routes
}

fn Search.go_on(edit self, route: [Move], here: Position) -> List<Route>? {
  // Coming back along a pair strands whatever is left at its far end, so that's tried last.
  var ways = here.remaining.filter(index => @bubbles[index].touches(here.twist))
  if here.owed.size > 0 {
    ways.sort_by(index => @partners[index].size == 1 and here.owed.has(index))
  }

  var tried = List<(TwistSet, Int)>()
  for index in ways {
    bubble = @bubbles[index]
    room = here.room - bubble.length - @stock.twist_allowance
    if room < 0 { continue }

    // It makes no difference which of two matching legs comes first.
    if tried.has((ends_of(bubble), bubble.length)) { continue }
    tried.push((ends_of(bubble), bubble.length))

    owed = if here.owed.has(index) {
      here.owed.filter(other => other != index)
    } else {
      here.owed + @partners[index]
    }

    if length_of(@bubbles, owed, @stock) > room { continue }

    move = Move { bubble: index, is_backward: bubble.from != here.twist }
    next = Position {
      twist: if move.is_backward { bubble.from } else { bubble.to },
      remaining: here.remaining.filter(other => other != index),
      owed,
      room,
      spare: here.spare,
    }

    if @extend(route + [move], next) is some(routes) { return routes }
  }

  none
}
