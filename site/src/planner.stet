// Plans a whole creature: which bubbles to double, the routes, and the order of the balloons.
import ./network { Bubble, Stock, Twist, TwinChoice }
import ./plan { Move, Plan }
import ./routes { Route, clusters, find_routes, full_patience, length_of, odd_twists }

// With more twins than this in one cluster, the creature stops looking like what was designed.
// Those that she asks for don't count.
const most_twins = 2

// A doubling's rivals are the cheaper ones that leave no more odd twists. It may still fit the
// balloons where they don't, so it gets a brief search. A large cluster has too many to try them
// all.
const brief_patience = 30
const large_cluster = 21
const most_rivals = 5

// What to do where a single route can't work. Doubling still adds balloons if it isn't enough.
pub table Remedy  | label: Str {
  double_a_bubble | "Double a bubble"
  add_a_balloon   | "Add a balloon"
}

pub fn plan_for(designed: [Bubble], stock: Stock, remedy: Remedy) -> Plan {
  claim result.stock == stock

  // The plan has the creature's own bubbles, and anything more is a twin of one of them.
  claim result.bubbles.size >= designed.size and result.bubbles[..designed.size] == designed
  claim every extra in result.bubbles[designed.size..] { is_twin(extra, designed) }
  claim if remedy == :add_a_balloon {
    every extra in result.bubbles[designed.size..] { extra.twin_choice == :always }
  }

  // A twin never turns a loop into two, or a pair of legs into three.
  claim every extra in result.bubbles[designed.size..] {
    extra.twin_of is some(index) and stands_alone(designed, index)
  }

  // No set of matching bubbles is partly doubled.
  spec extras = result.bubbles[designed.size..]
  claim every i, one in designed {
    every j, other in designed {
      if one.matches(other) { twin_count(extras, i) == twin_count(extras, j) }
    }
  }

  // Never gives a bubble no twins, and Always gives it exactly one.
  claim every i, bubble in designed {
    if bubble.twin_choice == :never { twin_count(extras, i) == 0 }
  }

  claim every i, bubble in designed {
    if is_set_at_always(bubble, designed) and can_be_doubled(designed, i) {
      twin_count(extras, i) == 1
    }
  }

  // A twin that she didn't ask for is never too long to come from its original's balloon.
  claim every extra in extras {
    extra.twin_choice == :always
      or 4 + 2 * (extra.length + stock.twist_allowance) + 4 <= stock.length
  }

  // Her own twins are there from the start, so the search takes them for designed pairs.
  hers = her_doubling(designed)
  wanted = with_twins(designed, hers)
  proposal = propose(wanted, stock, remedy)
  proof allowed_without_hers(proposal.doubled, designed, wanted, stock)

  bubbles =
    with_twins(designed, if remedy == :add_a_balloon { hers } else { hers + proposal.doubled })
  Plan(bubbles, stock, in_working_order(bubbles, proposal.routes))
}

spec fn is_twin(extra: Bubble, designed: [Bubble]) -> Bool {
  index = extra.twin_of else return false
  original = designed.get(index) else return false
  extra == Bubble { ..original, twin_of: extra.twin_of }
}

pub spec fn twin_count(extras: [Bubble], index: Int) -> Int {
  extras.count(it => it.twin_of == index)
}

pub spec fn stands_alone(designed: [Bubble], index: Int) -> Bool {
  bubble = designed.get(index) else return false
  bubble.from != bubble.to and designed.count(other => other.joins(bubble.from, bubble.to)) == 1
}

// No bubble of its set is a loop, or is designed in a bundle.
pub spec fn can_be_doubled(designed: [Bubble], index: Int) -> Bool {
  bubble = designed.get(index) else return false
  every i, other in designed { not other.matches(bubble) or stands_alone(designed, i) }
}

// Whether the planner may add a twin for each of these.
spec fn is_allowed(doubled: [Int], designed: [Bubble], stock: Stock) -> Bool {
  has_whole_sets(doubled, designed) and every index in doubled {
    stands_alone(designed, index)
      and designed[index].twin_choice == :auto
      and has_room_for_twin(designed[index], stock)
  }
}

spec fn has_whole_sets(doubled: [Int], designed: [Bubble]) -> Bool {
  every i, one in designed {
    every j, other in designed {
      if one.matches(other) { doubled.count(it => it == i) == doubled.count(it => it == j) }
    }
  }
}

// What the planner may double once her twins are there, it may double without them.
proof fn allowed_without_hers(doubled: [Int], designed: [Bubble], wanted: [Bubble], stock: Stock) {
  require designed.is_prefix_of(wanted) and is_allowed(doubled, wanted, stock)
  require every extra in wanted[designed.size..] { extra.twin_choice == :always }
  claim is_allowed(doubled, designed, stock)

  prove wanted == designed + wanted[designed.size..]
}

// The bubbles of each set that she has put at Always.
fn her_doubling(designed: [Bubble]) -> List<Int> {
  claim every i in result {
    stands_alone(designed, i) and designed[i].twin_choice == :always
  }

  claim every i, bubble in designed {
    result.count(it => it == i)
      == Int(is_set_at_always(bubble, designed) and can_be_doubled(designed, i))
  }

  claim has_whole_sets(result, designed)

  indexes(designed).filter(index => is_always_doubled(designed, index))
}

spec fn is_set_at_always(bubble: Bubble, designed: [Bubble]) -> Bool {
  bubble.twin_choice == :always
    and every other in designed { not other.matches(bubble) or other.twin_choice == :always }
}

fn is_always_doubled(designed: [Bubble], index: Int) -> Bool {
  claim result == (is_set_at_always(designed[index], designed) and can_be_doubled(designed, index))

  designed[index].twin_choice == :always
    and set_of(designed, index)
      .all(i => designed[i].twin_choice == :always and is_single(designed, i))
}

fn set_of(designed: [Bubble], index: Int) -> List<Int> {
  claim every i, bubble in designed {
    result.count(it => it == i) == Int(bubble.matches(designed[index]))
  }

  claim every i in result { 0 <= i < designed.size }

  indexes(designed).filter(i => designed[i].matches(designed[index]))
}

fn indexes(bubbles: [Bubble]) -> List<Int> { List.filled_by(bubbles.size, index => index) }

fn with_twins(designed: [Bubble], doubled: [Int]) -> List<Bubble> {
  claim every i in 0..designed.size {
    twin_count(result[designed.size..], i) == doubled.count(it => it == i)
  }

  designed + doubled.map(index => Bubble { ..designed[index], twin_of: index })
}

// The routes go through the designed bubbles, and through a twin of each one that's `doubled`.
type Proposal { doubled: List<Int> = [], routes: List<Route> = [] }

fn propose(designed: [Bubble], stock: Stock, remedy: Remedy) -> Proposal {
  claim is_allowed(result.doubled, designed, stock)

  var whole = Proposal {}
  for cluster in clusters(designed, indexes(designed)) {
    var best = Proposal {}, limit = cluster.size
    most = if remedy == :add_a_balloon { 0 } else { most_twins }
    for doubling in doublings(designed, cluster, stock, most) {
      doubled = doubling.bubbles
      bubbles = with_twins(designed, copy whole.doubled + doubled)
      twins = List.filled_by(doubled.size, i => bubbles.size - doubled.size + i)
      routes = find_routes(bubbles, cluster + twins, stock, limit, patience: doubling.patience)
        else continue

      // The cheapest doublings come first, so a later one has to save a balloon.
      limit = routes.size - 1
      best = Proposal { doubled, routes }
    }

    whole.doubled.extend(best.doubled)
    whole.routes.extend(best.routes)
  }

  whole
}

// A set of bubbles to double, and how hard to search for routes through them.
type Doubling { bubbles: List<Int>, patience: Int }

// The doublings that are worth trying, from the empty one up, by how much balloon they take.
fn doublings(designed: [Bubble], cluster: [Int], stock: Stock, most: Int) -> List<Doubling> {
  claim every doubling in result { is_allowed(doubling.bubbles, designed, stock) }

  var options = unions(designed, cluster, stock, most)
  options.sort_by(option => length_of(designed, option, stock))

  var worthwhile = List<Doubling>(), odd_counts = List<Int>()
  for option in options {
    odd = odd_twists(designed, cluster + option).count_ones()
    rivals = odd_counts.count(other => other <= odd)
    if cluster.size >= large_cluster and rivals > most_rivals { continue }
    odd_counts.push(odd)
    patience = if rivals == 0 { full_patience } else { brief_patience }
    worthwhile.push(Doubling { bubbles: option, patience })
  }

  worthwhile
}

// The cluster's sets of matching bubbles, leaving out any that the planner may not double.
fn auto_sets(designed: [Bubble], cluster: [Int], stock: Stock) -> List<List<Int>> {
  claim every set in result { is_allowed(set, designed, stock) }

  candidates = cluster.filter(
    index => designed[index].twin_choice == :auto
      and is_single(designed, index)
      and has_room_for_twin(designed[index], stock)
  )

  var sets = List<List<Int>>()
  for index in candidates {
    if sets.any(set => set.has(index)) { continue }
    set = set_of(designed, index)
    if set.all(i => candidates.has(i)) { sets.push(set) }
  }

  sets
}

// Doubling a loop never helps, and doubling one of a pair of legs would make three.
pub fn is_single(bubbles: [Bubble], index: Int) -> Bool {
  claim result == stands_alone(bubbles, index)

  bubble = bubbles[index]
  not bubble.is_loop() and bubbles.count(other => other.joins(bubble.from, bubble.to)) == 1
}

fn has_room_for_twin(bubble: Bubble, stock: Stock) -> Bool {
  2 * (bubble.length + stock.twist_allowance) <= stock.room()
}

// The ways to take whole sets, with no more than `most` bubbles in all.
fn unions(designed: [Bubble], cluster: [Int], stock: Stock, most: Int) -> List<List<Int>> {
  claim every union in result { is_allowed(union, designed, stock) }

  var found: List<List<Int>> = [[]]
  for set in auto_sets(designed, cluster, stock) {
    larger = found.filter(union => union.size + set.size <= most).map(union => union + set)
    found.append(larger)
  }

  found
}

// Orders the routes so that each balloon joins on to the work so far, and no loose piece has to be
// held together. Where it can, a balloon starts from the end that's attached.
fn in_working_order(bubbles: [Bubble], routes: [Route]) -> List<Route> {
  var waiting: List<Route> = routes, ordered = List<Route>(), made = List<Twist>()
  while not waiting.is_empty() {
    next = waiting.find_where(route => twists_along(bubbles, route).any(twist => made.has(twist)))
    route = waiting.remove(next else 0)
    twists = twists_along(bubbles, route)
    ends_attached = not made.has(twists[0]) and made.has(twists[twists.size - 1])
    ordered.push(if ends_attached { backward(route) } else { route })
    made.extend(twists)
  }

  ordered
}

fn twists_along(bubbles: [Bubble], route: [Move]) -> List<Twist> {
  route.flat_map(move => {
    bubble = bubbles[move.bubble]
    if move.is_backward { [bubble.to, bubble.from] } else { [bubble.from, bubble.to] }
  })
}

fn backward(route: [Move]) -> Route {
  route.reversed().map(move => Move { ..move, is_backward: not move.is_backward })
}
