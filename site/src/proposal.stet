// The planner's own twins. It tries the cheapest ones first, and keeps those that save a balloon.
import ./network { Bubble, Remedy, Stock, is_single, stands_alone }
import ./routes { Route, clusters, find_routes, full_patience, length_of, odd_twists }
import ./twins { has_whole_sets, indexes, set_of, with_twins }

// With more twins than this in one cluster, the creature stops looking like what was designed.
// Those that she asks for don't count.
const most_twins = 2

// A doubling's rivals are the cheaper ones that leave no more odd twists. It may still fit the
// balloons where they don't, so it gets a brief search. A large cluster has too many to try them
// all.
const brief_patience = 30
const large_cluster = 21
const most_rivals = 5

// The routes go through the designed bubbles, and through a twin of each one that's `doubled`.
pub data Proposal { doubled: List<Int> = [], routes: List<Route> = [] }

pub fn propose(designed: [Bubble], stock: Stock, remedy: Remedy) -> Proposal {
  claim is_allowed(result.doubled, designed, stock)

  var whole = Proposal {}
  for cluster in clusters(designed, indexes(designed)) {
    var best = Proposal {}, limit = cluster.size
    most = if remedy == :add_a_balloon { 0 } else { most_twins }
    for doubling in doublings(designed, cluster, stock, most) {
      doubled = doubling.bubbles
      bubbles = with_twins(designed, copy whole.doubled + doubled)
      twins = List.filled_by(doubled.size, i => bubbles.size - doubled.size + i)
      routes = find_routes(bubbles, cluster + twins, stock, limit, patience: doubling.patience)
        else continue

      // The cheapest doublings come first, so a later one has to save a balloon.
      limit = routes.size - 1
      best = Proposal { doubled, routes }
    }

    whole.doubled.extend(best.doubled)
    whole.routes.extend(best.routes)
  }

  whole
}

// Whether the planner may add a twin for each of these.
pub spec fn is_allowed(doubled: [Int], designed: [Bubble], stock: Stock) -> Bool {
  has_whole_sets(doubled, designed) and every index in doubled {
    stands_alone(designed, index)
      and designed[index].twin_choice == :auto
      and has_room_for_twin(designed[index], stock)
  }
}

// A set of bubbles to double, and how hard to search for routes through them.
type Doubling { bubbles: List<Int>, patience: Int }

// The doublings that are worth trying, from the empty one up, by how much balloon they take.
fn doublings(designed: [Bubble], cluster: [Int], stock: Stock, most: Int) -> List<Doubling> {
  claim every doubling in result { is_allowed(doubling.bubbles, designed, stock) }

  var options = unions(designed, cluster, stock, most)
  options.sort_by(option => length_of(designed, option, stock))

  var worthwhile = List<Doubling>(), odd_counts = List<Int>()
  for option in options {
    odd = odd_twists(designed, cluster + option).count_ones()
    rivals = odd_counts.count(other => other <= odd)
    if cluster.size >= large_cluster and rivals > most_rivals { continue }
    odd_counts.push(odd)
    patience = if rivals == 0 { full_patience } else { brief_patience }
    worthwhile.push(Doubling { bubbles: option, patience })
  }

  worthwhile
}

// The ways to take whole sets, with no more than `most` bubbles in all.
fn unions(designed: [Bubble], cluster: [Int], stock: Stock, most: Int) -> List<List<Int>> {
  claim every union in result { is_allowed(union, designed, stock) }

  var found: List<List<Int>> = [[]]
  for set in auto_sets(designed, cluster, stock) {
    larger = found.filter(union => union.size + set.size <= most).map(union => union + set)
    found.append(larger)
  }

  found
}

// The cluster's sets of matching bubbles, leaving out any that the planner may not double.
fn auto_sets(designed: [Bubble], cluster: [Int], stock: Stock) -> List<List<Int>> {
  claim every set in result { is_allowed(set, designed, stock) }

  candidates = cluster.filter(
    index => designed[index].twin_choice == :auto
      and is_single(designed, index)
      and has_room_for_twin(designed[index], stock)
  )

  var sets = List<List<Int>>()
  for index in candidates {
    if sets.any(set => set.has(index)) { continue }
    set = set_of(designed, index)
    if set.all(i => candidates.has(i)) { sets.push(set) }
  }

  sets
}

fn has_room_for_twin(bubble: Bubble, stock: Stock) -> Bool {
  2 * (bubble.length + stock.twist_allowance) <= stock.room()
}
