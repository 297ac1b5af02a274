// The planner's own twins. It tries the cheapest ones first, and keeps those that save a balloon.
import ./network { Bubble, Remedy, Stock, is_single, stands_alone }
import ./routes { Route, find_routes, full_patience, length_of, odd_twists, stretches }
import ./twins { has_whole_sets, indexes, set_of, with_twins }

// With more twins than this in one stretch, the creature stops looking like what was designed.
// Those that she asks for don't count.
const most_twins = 2

// A candidate's rivals are the cheaper ones that leave no more odd twists. It may still fit the
// balloons where they don't, so it gets a brief search. A large stretch has too many to try them
// all.
const brief_patience = 30
const large_stretch = 21
const most_rivals = 5

// The routes go through the given bubbles, and through a twin of each one that's `doubled`.
pub data Proposal { doubled: List<Int> = [], routes: List<Route> = [] }

// The bubbles include her twins, so one that she has doubled is a pair like any other.
pub fn propose(bubbles: [Bubble], stock: Stock, remedy: Remedy) -> Proposal {
  claim is_allowed(result.doubled, bubbles, stock)
  claim if remedy == :add_a_balloon { result.doubled.is_empty() }

  var whole = Proposal {}
  for stretch in stretches(bubbles, indexes(bubbles)) {
    var best = Proposal {}, limit = stretch.size
    most = if remedy == :add_a_balloon { 0 } else { most_twins }
    for candidate in candidates(bubbles, stretch, stock, most) {
      doubled = candidate.doubled
      tried = with_twins(bubbles, copy whole.doubled + doubled)
      twins = List.filled_by(doubled.size, i => tried.size - doubled.size + i)
      routes = find_routes(tried, stretch + twins, stock, limit, patience: candidate.patience)
        else continue

      // The cheapest candidates come first, so a later one has to save a balloon.
      limit = routes.size - 1
      best = Proposal { doubled, routes }
    }

    whole.doubled.extend(best.doubled)
    whole.routes.extend(best.routes)
  }

  whole
}

// Whether the planner may add a twin for each of these.
pub spec fn is_allowed(doubled: [Int], bubbles: [Bubble], stock: Stock) -> Bool {
  has_whole_sets(doubled, bubbles) and every index in doubled {
    stands_alone(bubbles, index)
      and bubbles[index].twin_choice == :auto
      and has_room_for_twin(bubbles[index], stock)
  }
}

// Some bubbles to double, and how hard to search for routes through them.
type Candidate { doubled: List<Int>, patience: Int }

// The candidates that are worth trying, from the empty one up, by how much balloon they take.
fn candidates(bubbles: [Bubble], stretch: [Int], stock: Stock, most: Size) -> List<Candidate> {
  claim every candidate in result { is_allowed(candidate.doubled, bubbles, stock) }
  claim every candidate in result { candidate.doubled.size <= most }

  var options = unions(bubbles, stretch, stock, most)
  options.sort_by(option => length_of(bubbles, option, stock))

  var worthwhile = List<Candidate>(), odd_counts = List<Int>()
  for option in options {
    odd = odd_twists(bubbles, stretch + option).count_ones()
    rivals = odd_counts.count(other => other <= odd)
    if stretch.size >= large_stretch and rivals > most_rivals { continue }
    odd_counts.push(odd)
    patience = if rivals == 0 { full_patience } else { brief_patience }
    worthwhile.push(Candidate { doubled: option, patience })
  }

  worthwhile
}

// The ways to take whole sets, with no more than `most` bubbles in all.
fn unions(bubbles: [Bubble], stretch: [Int], stock: Stock, most: Size) -> List<List<Int>> {
  claim every union in result { is_allowed(union, bubbles, stock) and union.size <= most }

  var found: List<List<Int>> = [[]]
  for set in auto_sets(bubbles, stretch, stock) {
    larger = found.filter(union => union.size + set.size <= most).map(union => union + set)
    found.append(larger)
  }

  found
}

// The stretch's sets of matching bubbles, leaving out any that the planner may not double.
fn auto_sets(bubbles: [Bubble], stretch: [Int], stock: Stock) -> List<List<Int>> {
  claim every set in result { is_allowed(set, bubbles, stock) }

  eligible = stretch.filter(
    index => bubbles[index].twin_choice == :auto
      and is_single(bubbles, index)
      and has_room_for_twin(bubbles[index], stock)
  )

  var sets = List<List<Int>>()
  for index in eligible {
    if sets.any(set => set.has(index)) { continue }
    set = set_of(bubbles, index)
    if set.all(i => eligible.has(i)) { sets.push(set) }
  }

  sets
}

fn has_room_for_twin(bubble: Bubble, stock: Stock) -> Bool {
  2 * (bubble.length + stock.twist_allowance) <= stock.room()
}
