// A plan is the order of twists that makes a network. The page's rules are claims on its types,
// so there's no way to make a plan that breaks one.
//
// The claims write 4 for the knot and 4 for the tie-off, and not the allowances that the code uses.
// So a slip in one of those fails a proof, where a shared name would change the rule along with it.
import ./color { Color }
import ./network { Bubble, BubbleLength, Stock, Twist, knot_allowance, tie_off_allowance }
import ./parts { Part }

// A step makes one bubble, which is given by its index, working from `start` to `end`.
pub data Step {
  bubble: Int,
  start: Twist,
  end: Twist,
  length: BubbleLength,
  color: Color,
  owner: Part?,
}

pub type Balloon { pub readonly color: Color, pub readonly steps: List<Step> }
  claim not @steps.is_empty()
  // Consecutive bubbles share a twist.
  claim every i in 1..@steps.size { @steps[i - 1].end == @steps[i].start }
  // A new color always starts a new balloon.
  claim every step in @steps { step.color == @color }
  // A part that has its own balloon shares it with no other.
  claim every step in @steps { step.owner == @steps[0].owner }

pub type Plan {
  pub readonly bubbles: List<Bubble>,
  pub readonly stock: Stock,
  pub readonly balloons: List<Balloon>,
}
  // Every bubble is in exactly one step.
  claim every index in 0..@bubbles.size {
    @balloons.flat_map(balloon => balloon.steps).count(step => step.bubble == index) == 1
  }
  // Every step makes one of the bubbles, in its own place, length and color.
  claim every step in @balloons.flat_map(balloon => balloon.steps) { is_true_to(step, @bubbles) }
  // No balloon uses more than its length.
  claim every balloon in @balloons { length_needed(balloon.steps, @stock) <= @stock.length }
  // She never makes a bubble, and then has too little left to tie off.
  claim every balloon in @balloons {
    every made in 1..=balloon.steps.size { left_after(balloon.steps[..made], @stock) >= 4 }
  }
  // A bundle that fits on one balloon is never split between balloons.
  claim every balloon in @balloons { has_whole_bundles(balloon.steps, @bubbles, @stock) }

spec fn is_true_to(step: Step, bubbles: [Bubble]) -> Bool {
  bubble = bubbles.get(step.bubble) else return false
  is_forward = step.start == bubble.from and step.end == bubble.to
  is_backward = step.start == bubble.to and step.end == bubble.from
  (is_forward or is_backward)
    and step.length == bubble.length
    and step.color == bubble.color
    and step.owner == bubble.owner
}

// A balloon needs a knot, its bubbles, a twist after each bubble, and enough to tie off.
spec fn length_needed(steps: [Step], stock: Stock) -> Int {
  4 + steps.sum(step => step.length) + steps.size * stock.twist_allowance + 4
}

// What's still in her hand, once she has tied the knot and twisted these bubbles.
spec fn left_after(steps: [Step], stock: Stock) -> Int {
  stock.length - 4 - steps.sum(step => step.length + stock.twist_allowance)
}

// With any bubble of a bundle that fits, these steps make all the others.
spec fn has_whole_bundles(steps: [Step], bubbles: [Bubble], stock: Stock) -> Bool {
  every step in steps {
    every index, bubble in bubbles {
      if is_alongside(bubble, step) and bundle_fits(step, bubbles, stock) {
        steps.any(other => other.bubble == index)
      }
    }
  }
}

spec fn is_alongside(bubble: Bubble, step: Step) -> Bool {
  is_forward = step.start == bubble.from and step.end == bubble.to
  is_backward = step.start == bubble.to and step.end == bubble.from
  step.start != step.end
    and (is_forward or is_backward)
    and step.color == bubble.color
    and step.owner == bubble.owner
}

spec fn bundle_fits(step: Step, bubbles: [Bubble], stock: Stock) -> Bool {
  4 + length_alongside(step, bubbles, stock) + 4 <= stock.length
}

spec fn length_alongside(step: Step, bubbles: [Bubble], stock: Stock) -> Int {
  bubbles.sum(it => if is_alongside(it, step) { it.length + stock.twist_allowance } else { 0 })
}

// A suggestion for the next step. It can be wrong in any way without harming the plan.
pub data Move { bubble: Int, is_backward: Bool = false }

// Follows the suggested routes, with a balloon for each, as far as the rules allow. A route is cut
// wherever it jumps, changes color or owner, or runs out of balloon, and is passed over if it would
// split a bundle. A bubble that no route makes gets a new balloon, with the rest of its bundle if
// that fits.
pub fn Plan.new(bubbles: [Bubble], stock: Stock, routes: [List<Move>]) -> Plan {
  claim result.bubbles == bubbles and result.stock == stock

  var draft = Draft(bubbles, stock)
  for route in routes {
    invariant every it in draft.balloons { has_whole_bundles(it.steps, bubbles, stock) }

    var trial = copy draft, may_continue = false
    for move in route {
      trial.add(move, may_continue)
      may_continue = true
    }

    if trial.balloons.all(balloon => balloon.splits_no_bundle(bubbles, stock)) { draft = trial }
  }

  for index in 0..bubbles.size {
    invariant every it in draft.balloons { has_whole_bundles(it.steps, bubbles, stock) }

    draft.add_with_bundle(index)
  }

  prove every it in draft.balloons {
    every made in 1..=it.steps.size { left_after(it.steps[..made], stock) >= 4 }
  } by {
    leaves_enough(it.steps, stock)
  }

  Plan { bubbles: draft.bubbles, stock: draft.stock, balloons: draft.balloons }
}

pub fn Plan.steps(self) -> List<Step> { @balloons.flat_map(balloon => balloon.steps) }

// How much of the balloon goes into its knot, its bubbles, its twists and its tie-off.
pub fn Balloon.length_used(self, stock: Stock) -> Int {
  claim result == length_needed(@steps, stock)

  twists = @steps.size * stock.twist_allowance
  knot_allowance + @steps.sum(step => step.length) + twists + tie_off_allowance
}

// A plan that may still lack some bubbles.
type Draft { bubbles: List<Bubble>, stock: Stock, balloons: List<Balloon>, is_made: List<Bool> }
  claim @is_made.size == @bubbles.size
  claim every index in 0..@bubbles.size {
    @balloons.flat_map(balloon => balloon.steps).count(step => step.bubble == index)
      == Int(@is_made[index])
  }
  claim every step in @balloons.flat_map(balloon => balloon.steps) { is_true_to(step, @bubbles) }
  claim every balloon in @balloons { length_needed(balloon.steps, @stock) <= @stock.length }

fn Draft.new(bubbles: [Bubble], stock: Stock) -> Draft {
  Draft { bubbles, stock, balloons: [], is_made: List.filled(bubbles.size, false) }
}

// Does nothing if there's no such bubble, or if it has been made already.
fn Draft.add(edit self, move: Move, may_continue: Bool) {
  claim @bubbles == old @bubbles and @stock == old @stock
  claim every index, was_made in old @is_made {
    @is_made[index] == (was_made or index == move.bubble)
  }

  bubble = @bubbles.get(move.bubble) else return
  if @is_made[move.bubble] { return }
  (start, end) = if move.is_backward { (bubble.to, bubble.from) } else { (bubble.from, bubble.to) }
  append(edit @balloons, step_for(move.bubble, bubble, start, end), @stock, may_continue)
  @is_made[move.bubble] = true
}

// Makes a bubble that's still missing on a new balloon, with the rest of its bundle if that fits.
fn Draft.add_with_bundle(edit self, index: Int) {
  proved require every balloon in @balloons { has_whole_bundles(balloon.steps, @bubbles, @stock) }
  claim every balloon in @balloons { has_whole_bundles(balloon.steps, @bubbles, @stock) }
  claim @bubbles == old @bubbles and @stock == old @stock
  claim every i, was_made in old @is_made {
    if was_made or i == index { @is_made[i] }
  }

  if @is_made[index] { return }
  first = @bubbles[index]
  if not first.stays_with(first, @bubbles, @stock) {
    prove every step: Step {
      if is_true_to(step, @bubbles) and step.bubble == index {
        has_whole_bundles([step], @bubbles, @stock)
      }
    } by {
      same_bundle(step, first, @bubbles, @stock)
    }

    return @add(Move { bubble: index }, false)
  }

  // A balloon that had made any of the bundle would have made this bubble too.
  prove every balloon in @balloons {
    every step in balloon.steps { not is_alongside(first, step) }
  } by {
    makes_none_beside(self, balloon, index)
  }

  prove every i, other in @bubbles { not (@is_made[i] and first.lies_beside(other)) }

  @balloons.push(bundle_balloon(first, @bubbles, @stock))
  @is_made = List.filled_by(@bubbles.size, i => @is_made[i] or first.lies_beside(@bubbles[i]))
}

// A balloon that goes to and fro between the two twists of a bubble's bundle.
fn bundle_balloon(first: Bubble, bubbles: [Bubble], stock: Stock) -> Balloon {
  proved require bubbles.has(first) and not first.is_loop()
  claim every i, bubble in bubbles {
    result.steps.count(step => step.bubble == i) == Int(first.lies_beside(bubble))
  }

  claim every step in result.steps {
    is_true_to(step, bubbles) and first.lies_beside(bubbles[step.bubble])
  }

  claim length_needed(result.steps, stock) == first.bundle_needs(bubbles, stock)

  var steps = List<Step>(), start = first.from
  for i, bubble in bubbles {
    invariant every j, other in bubbles {
      steps.count(step => step.bubble == j) == Int(j < i and first.lies_beside(other))
    }

    invariant steps.sum(step => step.length) + steps.size * stock.twist_allowance + 8
      == first.bundle_needs(bubbles[..i], stock)
    invariant first.touches(start) and (steps.is_empty() or steps[steps.size - 1].end == start)

    if not first.lies_beside(bubble) { continue }
    end = if start == first.from { first.to } else { first.from }
    steps.push(step_for(i, bubble, start, end))
    start = end
  }

  Balloon { color: first.color, steps }
}

// If a whole balloon fits, so does every beginning of it.
proof fn leaves_enough(steps: [Step], stock: Stock) {
  require length_needed(steps, stock) <= stock.length
  claim every made in 1..=steps.size { left_after(steps[..made], stock) >= 4 }

  if steps.size > 0 { leaves_enough(steps[..steps.size - 1], stock) }
}

// Bubbles of one bundle agree on what it needs.
proof fn same_bundle(step: Step, first: Bubble, bubbles: [Bubble], stock: Stock) {
  claim if is_alongside(first, step) {
    bundle_fits(step, bubbles, stock) == (first.bundle_needs(bubbles, stock) <= stock.length)
  }
}

proof fn makes_none_beside(draft: Draft, balloon: Balloon, index: Int) {
  require 0 <= index < draft.bubbles.size and not draft.is_made[index]
  require draft.balloons.has(balloon)
    and has_whole_bundles(balloon.steps, draft.bubbles, draft.stock)
  require draft.bubbles[index].bundle_needs(draft.bubbles, draft.stock) <= draft.stock.length
  claim every step in balloon.steps { not is_alongside(draft.bubbles[index], step) }

  prove every step in balloon.steps { step.bubble != index }
}

fn step_for(index: Int, bubble: Bubble, start: Twist, end: Twist) -> Step {
  Step {
    bubble: index,
    start,
    end,
    length: bubble.length,
    color: bubble.color,
    owner: bubble.owner,
  }
}

fn append(edit balloons: List<Balloon>, step: Step, stock: Stock, may_continue: Bool) {
  proved require every balloon in balloons { length_needed(balloon.steps, stock) <= stock.length }
  claim every balloon in balloons { length_needed(balloon.steps, stock) <= stock.length }
  claim balloons.flat_map(balloon => balloon.steps)
    == (old balloons).flat_map(balloon => balloon.steps) + [step]

  if may_continue and balloons.last() is some(last) and last.can_take(step, stock) {
    longer = Balloon { color: last.color, steps: last.steps + [step] }
    _ = balloons.pop()
    balloons.push(longer)
  } else {
    balloons.push(Balloon { color: step.color, steps: [step] })
  }
}

fn Balloon.can_take(self, step: Step, stock: Stock) -> Bool {
  has_room = @length_used(stock) + step.length + stock.twist_allowance <= stock.length
  last = @steps[@steps.size - 1]
  has_room and step.color == @color and step.owner == last.owner and step.start == last.end
}

fn Balloon.splits_no_bundle(self, bubbles: [Bubble], stock: Stock) -> Bool {
  claim if result and @steps.all(step => is_true_to(step, bubbles)) {
    has_whole_bundles(@steps, bubbles, stock)
  }

  for step in @steps {
    for index, other in bubbles {
      is_needed = bubbles[step.bubble].stays_with(other, bubbles, stock)
      if is_needed and not @steps.any(it => it.bubble == index) { return false }
    }
  }

  true
}
