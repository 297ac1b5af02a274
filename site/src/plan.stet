// A plan is the order of twists that makes a network. The page's rules are claims on its types,
// so there's no way to make a plan that breaks one.
import ./color { Color }
import ./network { Bubble, BubbleLength, Stock, Twist, knot_allowance, tie_off_allowance }

// A step makes one bubble, which is given by its index, working from `start` to `end`.
pub data Step { bubble: Int, start: Twist, end: Twist, length: BubbleLength, color: Color }

pub type Balloon { pub readonly color: Color, pub readonly steps: List<Step> }
  claim not @steps.is_empty()
  // Consecutive bubbles share a twist.
  claim every i in 1..@steps.size { @steps[i - 1].end == @steps[i].start }
  // A new color always starts a new balloon.
  claim every step in @steps { step.color == @color }

pub type Plan {
  pub readonly bubbles: List<Bubble>,
  pub readonly stock: Stock,
  pub readonly balloons: List<Balloon>,
}
  // Every bubble is in exactly one step.
  claim every index in 0..@bubbles.size {
    @balloons.flat_map(balloon => balloon.steps).count(step => step.bubble == index) == 1
  }
  // Every step makes one of the bubbles, in its own place, length and color.
  claim every step in @balloons.flat_map(balloon => balloon.steps) { is_true_to(step, @bubbles) }
  // No balloon uses more than its length.
  claim every balloon in @balloons { length_needed(balloon.steps, @stock) <= @stock.length }
  // Whatever the allowances, the bubbles alone never take the whole balloon.
  claim every balloon in @balloons { balloon.steps.sum(step => step.length) < @stock.length }
  // She never makes a bubble, and then has too little left to tie off.
  claim every balloon in @balloons {
    every made in 1..=balloon.steps.size { left_after(balloon.steps[..made], @stock) >= 4 }
  }

spec fn is_true_to(step: Step, bubbles: [Bubble]) -> Bool {
  bubble = bubbles.get(step.bubble) else return false
  is_forward = step.start == bubble.from and step.end == bubble.to
  is_backward = step.start == bubble.to and step.end == bubble.from
  (is_forward or is_backward) and step.length == bubble.length and step.color == bubble.color
}

// A balloon needs a knot, its bubbles, a twist after each bubble, and enough to tie off.
spec fn length_needed(steps: [Step], stock: Stock) -> Int {
  4 + steps.sum(step => step.length) + steps.size * stock.twist_allowance + 4
}

// What's still in her hand, once she has tied the knot and twisted these bubbles.
spec fn left_after(steps: [Step], stock: Stock) -> Int {
  stock.length - 4 - steps.sum(step => step.length + stock.twist_allowance)
}

// A suggestion for the next step. It can be wrong in any way without harming the plan.
pub data Move { bubble: Int, is_backward: Bool = false }

// Follows the suggested routes, with a balloon for each, as far as the rules allow. A route is cut
// wherever it jumps, changes color or runs out of balloon, and a bubble that no route has gets a
// balloon of its own.
pub fn Plan.new(bubbles: [Bubble], stock: Stock, routes: [List<Move>]) -> Plan {
  claim result.bubbles == bubbles and result.stock == stock

  var draft = Draft(bubbles, stock)
  for route in routes {
    var may_continue = false
    for move in route {
      draft.add(move, may_continue)
      may_continue = true
    }
  }

  for index in 0..bubbles.size { draft.add(Move { bubble: index }, false) }

  Plan { bubbles: draft.bubbles, stock: draft.stock, balloons: draft.balloons }
}

pub fn Plan.steps(self) -> List<Step> { @balloons.flat_map(balloon => balloon.steps) }

// How much of the balloon goes into its knot, its bubbles, its twists and its tie-off.
pub fn Balloon.length_used(self, stock: Stock) -> Int {
  claim result == length_needed(@steps, stock)

  twists = @steps.size * stock.twist_allowance
  knot_allowance + @steps.sum(step => step.length) + twists + tie_off_allowance
}

// A plan that may still lack some bubbles.
type Draft { bubbles: List<Bubble>, stock: Stock, balloons: List<Balloon>, is_made: List<Bool> }
  claim @is_made.size == @bubbles.size
  claim every index in 0..@bubbles.size {
    @balloons.flat_map(balloon => balloon.steps).count(step => step.bubble == index)
      == Int(@is_made[index])
  }
  claim every step in @balloons.flat_map(balloon => balloon.steps) { is_true_to(step, @bubbles) }
  claim every balloon in @balloons { length_needed(balloon.steps, @stock) <= @stock.length }

fn Draft.new(bubbles: [Bubble], stock: Stock) -> Draft {
  Draft { bubbles, stock, balloons: [], is_made: List.filled(bubbles.size, false) }
}

// Does nothing if there's no such bubble, or if it has been made already.
fn Draft.add(edit self, move: Move, may_continue: Bool) {
  claim @bubbles == old @bubbles and @stock == old @stock
  claim every index, was_made in old @is_made {
    @is_made[index] == (was_made or index == move.bubble)
  }

  bubble = @bubbles.get(move.bubble) else return
  if @is_made[move.bubble] { return }
  (start, end) = if move.is_backward { (bubble.to, bubble.from) } else { (bubble.from, bubble.to) }
  step = Step { bubble: move.bubble, start, end, length: bubble.length, color: bubble.color }
  append(edit @balloons, step, @stock, may_continue)
  @is_made[move.bubble] = true
}

fn append(edit balloons: List<Balloon>, step: Step, stock: Stock, may_continue: Bool) {
  proved require every balloon in balloons { length_needed(balloon.steps, stock) <= stock.length }
  claim every balloon in balloons { length_needed(balloon.steps, stock) <= stock.length }
  claim balloons.flat_map(balloon => balloon.steps)
    == (old balloons).flat_map(balloon => balloon.steps) + [step]

  if may_continue and balloons.last() is some(last) and last.can_take(step, stock) {
    longer = Balloon { color: last.color, steps: last.steps + [step] }
    _ = balloons.pop()
    balloons.push(longer)
  } else {
    balloons.push(Balloon { color: step.color, steps: [step] })
  }
}

fn Balloon.can_take(self, step: Step, stock: Stock) -> Bool {
  has_room = @length_used(stock) + step.length + stock.twist_allowance <= stock.length
  has_room and step.color == @color and step.start == @steps[@steps.size - 1].end
}
