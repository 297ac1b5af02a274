// Works out the fewest balloons that a network can be made from without splitting a bundle that
// fits on one, however long that takes. It shares no code with the route search, which it judges.
import ./network { Bubble, Stock, Twist }

// Bit i stands for bubble i.
type Bunch = u64

fn bit(index: Int) -> Bunch { u64(1) << index }

pub fn fewest_balloons(bubbles: [Bubble], stock: Stock) -> Int {
  var solver = Solver(bubbles, stock)
  solver.pieces(bit(bubbles.size) - 1).sum(piece => solver.fewest(piece, bubbles.size))
}

// The same, if each piece may have twins of up to two bubbles that aren't loops or one of a pair,
// and that fit on a balloon with their twins. Matching bubbles are all doubled, or none is. Any
// twins that she has asked for have to be among the bubbles already.
pub fn fewest_with_twins(bubbles: [Bubble], stock: Stock) -> Int {
  whole = Solver(bubbles, stock)
  whole.pieces(bit(bubbles.size) - 1).sum(piece => {
    own = whole.members(piece).map(i => bubbles[i])
    single = own.filter(it => {
      is_alone = it.from != it.to and own.count(o => o.joins(it.from, it.to)) == 1
      it.twin_choice == :auto and is_alone and 2 * (it.length + stock.twist_allowance) <= whole.room
    })

    var best = fewest_balloons(own, stock)
    for i, one in single {
      for j, other in single[..i + 1] {
        twins: List<Bubble> = if j == i { [one] } else { [one, other] }
        if bubbles.count(it => twins.any(twin => are_alike(it, twin))) > twins.size { continue }
        doubled = own + twins
        var solver = Solver(doubled, stock)
        best = min(best, solver.fewest(bit(doubled.size) - 1, best - 1))
      }
    }

    best
  })
}

// Whether two bubbles match.
pub fn are_alike(one: Bubble, other: Bubble) -> Bool {
  one.part == other.part
    and one.name.replace("right", "left") == other.name.replace("right", "left")
}

// `at_least` has what's been learned about the balloons that a piece needs.
type Solver {
  bubbles: [Bubble],
  room: Int,
  allowance: Int,
  unsplittable: List<Bunch> = [],
  at_least: Map<Bunch, Int> = Map(),
  is_exact: Set<Bunch> = Set(),
}

fn Solver.new(bubbles: [Bubble], stock: Stock) -> Solver {
  // The knot takes 4 cm, and so does tying off.
  var solver = Solver { bubbles, room: stock.length - 4 - 4, allowance: stock.twist_allowance }
  for one in bubbles {
    var bundle: Bunch = 0, cost = 0
    for i, other in bubbles {
      if one.from != one.to and other.joins(one.from, one.to) and other.color == one.color {
        bundle |= bit(i)
        cost += solver.cost(i)
      }
    }

    if bundle.count_ones() > 1 and cost <= solver.room { solver.unsplittable.push(bundle) }
  }

  solver
}

// Some bubbles that one balloon can make, with the twists at its two ends.
type Strand { bunch: Bunch, ends: (Twist, Twist), cost: Int }

fn Solver.members(self, bunch: Bunch) -> List<Int> {
  List.filled_by(@bubbles.size, i => i).filter(i => (bunch & bit(i)) != 0)
}

fn Solver.cost(self, index: Int) -> Int { @bubbles[index].length + @allowance }

// The parts of a bunch that are each of one color, and all joined together.
fn Solver.pieces(self, bunch: Bunch) -> List<Bunch> {
  var pieces = List<Bunch>(), waiting = @members(bunch)
  while waiting.pop() is some(first) {
    var piece = bit(first), frontier: List<Int> = [first]
    while frontier.pop() is some(index) {
      one = @bubbles[index]
      for i in waiting {
        other = @bubbles[i]
        is_joined = other.touches(one.from) or other.touches(one.to)
        if is_joined and other.color == one.color and other.owner == one.owner {
          piece |= bit(i)
          frontier.push(i)
        }
      }

      waiting.retain(i => (piece & bit(i)) == 0)
    }

    pieces.push(piece)
  }

  pieces
}

// A piece needs enough latex, and a balloon's end at each twist where an odd number of ends meet.
fn Solver.lower_bound(edit self, piece: Bunch) -> Int {
  if @at_least.get(piece) is some(known) { return known }
  var ends = [0; 32], cost = 0
  for i in @members(piece) {
    ends[@bubbles[i].from] += 1
    ends[@bubbles[i].to] += 1
    cost += @cost(i)
  }

  bound = max(ends.count(count => count % 2 == 1) / 2, cost.ceil_div(@room))
  @at_least[piece] = bound
  bound
}

// The fewest balloons for a piece, or some number above `most` if that many aren't enough.
fn Solver.fewest(edit self, piece: Bunch, most: Int) -> Int {
  loop {
    balloons = @lower_bound(piece)
    if balloons > most or @is_exact.has(piece) { return balloons }
    if @can_make(piece, balloons) { @is_exact.add(piece) } else { @at_least[piece] = balloons + 1 }
  }
}

// Some balloon has to make the longest bubble, so this tries every strand that has it.
fn Solver.can_make(edit self, piece: Bunch, balloons: Int) -> Bool {
  members = @members(piece)
  longest = members.max_by(i => @cost(i)) else return true
  ends = (@bubbles[longest].from, @bubbles[longest].to)
  var strands: List<Strand> = [Strand { bunch: bit(longest), ends, cost: @cost(longest) }]
  var seen = Set<Strand>()
  total = members.sum(i => @cost(i))
  while strands.pop() is some(strand) {
    rest = piece & ~strand.bunch
    splits = @unsplittable.any(bundle => (bundle & strand.bunch) != 0 and (bundle & rest) != 0)
    leaves_room = total - strand.cost <= (balloons - 1) * @room
    if not splits and leaves_room and @is_enough(rest, balloons - 1) { return true }

    for longer in @lengthened(strand, @members(rest)) {
      if not seen.has(longer) {
        seen.add(longer)
        strands.push(longer)
      }
    }
  }

  false
}

// The strands that have one more of these bubbles, at either end.
fn Solver.lengthened(self, strand: Strand, unused: [Int]) -> List<Strand> {
  var strands = List<Strand>()
  for position, i in unused {
    bubble = @bubbles[i]
    cost = strand.cost + @cost(i)
    for (growing, kept) in [strand.ends, (strand.ends.1, strand.ends.0)] {
      if cost > @room or not bubble.touches(growing) { continue }
      has_match = unused[..position].any(j => {
        @bubbles[j].length == bubble.length and @bubbles[j].joins(bubble.from, bubble.to)
      })

      if has_match { continue }
      far = if bubble.from == growing { bubble.to } else { bubble.from }
      ends = (min(far, kept), max(far, kept))
      strands.push(Strand { bunch: strand.bunch | bit(i), ends, cost })
    }
  }

  strands
}

fn Solver.is_enough(edit self, bunch: Bunch, balloons: Int) -> Bool {
  pieces = @pieces(bunch)
  var spare = balloons - pieces.sum(piece => @lower_bound(piece))
  for piece in pieces {
    if spare < 0 { return false }
    bound = @lower_bound(piece)
    spare -= @fewest(piece, bound + spare) - bound
  }

  spare >= 0
}
