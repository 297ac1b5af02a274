// Puts a plan into words: a numbered instruction for each step, with letters for the twists.
import ./network { Bubble, Stock, Twist, knot_allowance, tie_off_allowance }
import ./offcuts { Source }
import ./plan { Balloon, Plan, Step }

// A loop this short is a pinch twist.
const longest_pinch = 9

pub data Instruction {
  key number: Int,
  step: Step,
  title: Text,
  start: Text,
  end: Text,
  // The bubble starts from a twist that's already there.
  is_attached: Bool,
  // The bubble ends at a twist that's already there, so it has to be locked into it.
  is_locked: Bool,
  // An earlier step whose bubble runs between the same two twists.
  beside: Int?,
  // Balloons are numbered from 1, as steps are.
  balloon: Int,
  starts_balloon: Bool,
  ends_balloon: Bool,
}

pub fn instructions_for(plan: Plan) -> List<Instruction> {
  // The instructions are the plan's steps, in order.
  claim result.map(it => it.step) == plan.steps()
  claim every i, it in result { it.number == i + 1 }

  // Those that are listed under a balloon are its own steps, from its knot to where it's tied off.
  claim every i, it in result { is_on_balloon(plan.balloons, i, it.balloon) }
  claim every i, it in result {
    it.starts_balloon == (i == 0 or result[i - 1].balloon != it.balloon)
      and it.ends_balloon == (i == result.size - 1 or result[i + 1].balloon != it.balloon)
  }

  // She's told to make each bubble once. She's never told to jump to another twist, or to change
  // color, without being told to take a new balloon.
  claim every index in 0..plan.bubbles.size { result.count(it => it.step.bubble == index) == 1 }
  claim every i in 1..result.size {
    (previous, it) = (result[i - 1], result[i])
    it.starts_balloon or (it.start == previous.end and it.step.color == previous.step.color)
  }

  // They ask for a lock just where a bubble comes back to a twist.
  claim every i, it in result { it.is_locked == comes_back(plan.steps(), i) }
  claim every i, it in result {
    it.is_attached == is_made_before(plan.steps(), i, it.step.start)
  }

  // A twist has the same letter wherever it's named, and no other twist has that letter.
  claim every one in result {
    every other in result {
      (one.start == other.start) == (one.step.start == other.step.start)
        and (one.start == other.end) == (one.step.start == other.step.end)
        and (one.end == other.end) == (one.step.end == other.step.end)
    }
  }

  // A bubble is folded beside an earlier one just when one runs between the same two twists.
  claim every i, it in result {
    match it.beside {
      some(number) => 1 <= number <= i and are_side_by_side(plan.steps()[number - 1], it.step)
      none => every j in 0..i { not are_side_by_side(plan.steps()[j], it.step) }
    }
  }

  steps = plan.steps()
  balloon_of = balloon_numbers(plan)
  letters = twist_letters(steps)
  var instructions = List<Instruction>()
  for i, step in steps {
    invariant every j, it in instructions {
      it.balloon == balloon_of[j]
        and it.starts_balloon == (j == 0 or balloon_of[j - 1] != balloon_of[j])
        and it.ends_balloon == (j == steps.size - 1 or balloon_of[j + 1] != balloon_of[j])
    }

    invariant every it in instructions {
      letters.get(it.step.start) == it.start and letters.get(it.step.end) == it.end
    }

    bubble = plan.bubbles[step.bubble]
    earlier = steps[..i]
    beside = earlier.find_last_where(it => plan.bubbles[it.bubble].joins(step.start, step.end))
    instructions.push(Instruction {
      number: i + 1,
      step,
      title: title_of(bubble),
      start: letters[step.start],
      end: letters[step.end],
      is_attached: reaches(earlier, step.start),
      is_locked: bubble.is_loop() or reaches(earlier, step.end),
      beside: if bubble.is_loop() { none } else { beside.map(index => index + 1) },
      balloon: balloon_of[i],
      starts_balloon: i == 0 or balloon_of[i - 1] != balloon_of[i],
      ends_balloon: balloon_of.get(i + 1) != balloon_of[i],
    })
  }

  instructions
}

// Whether the balloon with this number makes step i of the whole plan.
spec fn is_on_balloon(balloons: [Balloon], i: Int, number: Int) -> Bool {
  1 <= number <= balloons.size
    and balloons[..number - 1].sum(it => it.steps.size) <= i
    and i < balloons[..number].sum(it => it.steps.size)
}

// Each step goes on from the one before, unless it has another balloon's number.
spec fn is_unbroken(steps: [Step], numbers: [Int]) -> Bool {
  steps.size == numbers.size and every i in 1..steps.size {
    numbers[i - 1] != numbers[i]
      or (steps[i - 1].end == steps[i].start and steps[i - 1].color == steps[i].color)
  }
}

spec fn comes_back(steps: [Step], i: Int) -> Bool {
  step = steps.get(i) else return false
  step.start == step.end or any j in 0..i { steps[j].start == step.end or steps[j].end == step.end }
}

spec fn is_made_before(steps: [Step], i: Int, twist: Twist) -> Bool {
  any j, step in steps { j < i and (step.start == twist or step.end == twist) }
}

spec fn are_side_by_side(one: Step, other: Step) -> Bool {
  is_along = one.start == other.start and one.end == other.end
  is_against = one.start == other.end and one.end == other.start
  one.start != one.end and (is_along or is_against)
}

fn reaches(steps: [Step], twist: Twist) -> Bool {
  steps.any(step => step.start == twist or step.end == twist)
}

fn title_of(bubble: Bubble) -> Text {
  capitalized(if bubble.twin_of is none { bubble.name } else { "{bubble.name}, doubled" })
}

pub fn capitalized(name: Str) -> Text {
  initial = name.first_bytes(1)
  initial.upper_ascii() + name[initial.size..]
}

fn balloon_numbers(plan: Plan) -> List<Int> {
  claim result.size == plan.steps().size
  claim every i, number in result { is_on_balloon(plan.balloons, i, number) }
  claim is_unbroken(plan.steps(), result)

  var numbers = List<Int>()
  for i, balloon in plan.balloons {
    invariant numbers.size == plan.balloons[..i].sum(it => it.steps.size)
    invariant every j, number in numbers { is_on_balloon(plan.balloons, j, number) }

    invariant is_unbroken(plan.balloons[..i].flat_map(it => it.steps), numbers)

    numbers.grow_by(balloon.steps.size, i + 1)
  }

  numbers
}

// Twists are lettered in the order that they're made.
fn twist_letters(steps: [Step]) -> Map<Twist, Text> {
  claim every one, first in result {
    every other, second in result { (first == second) == (one == other) }
  }

  var letters = Map<Twist, Text>()
  for twist in steps.flat_map(step => [step.start, step.end]) {
    invariant every _, text in letters { index_of(text) < letters.size }

    if not letters.has(twist) { letters[twist] = letter(letters.size) }
  }

  letters
}

// A is 0, Z is 25 and AA is 26.
spec fn index_of(letters: [u8]) -> Int {
  last = letters.last() else return -1
  (index_of(letters[..letters.size - 1]) + 1) * 26 + Int(last) - 65
}

fn letter(index: Size) -> Text {
  claim index_of(result) == index

  last = "{Char(u8(65 + index % 26))}"
  if index < 26 { last } else { letter(index / 26 - 1) + last }
}

// The source is that of the step's balloon.
pub fn Instruction.wording(self, source: Source) -> Text {
  // It says where a balloon's knot goes, and when the balloon is finished. She's told to keep
  // what's left just when another balloon is made from it.
  spec knot = if @is_attached { "Tie the knot into {@start}. " } else { "The knot is {@start}. " }
  spec tie_off = match source.kept_for {
    some(taker) => " Tie off, and keep what's left for balloon {taker}."
    none => " Tie off, and trim what's left."
  }

  claim result
    == (if @starts_balloon { knot } else { "" })
      + @twisting()
      + (if @ends_balloon { tie_off } else { "" })

  opening = match (@starts_balloon, @is_attached) {
    (false, _) => ""
    (true, false) => "The knot is {@start}. "
    (true, true) => "Tie the knot into {@start}. "
  }

  closing = match (@ends_balloon, source.kept_for) {
    (false, _) => ""
    (true, none) => " Tie off, and trim what's left."
    (true, some(taker)) => " Tie off, and keep what's left for balloon {taker}."
  }

  "{opening}{@twisting()}{closing}"
}

fn Instruction.twisting(self) -> Text {
  // A bubble that's locked is locked at its end, and any other makes its end.
  spec is_loop = @start == @end
  claim if is_loop or @beside is not none or @is_locked {
    result.ends_with(", and lock it at {@end}.")
  } else {
    result == "Measure from {@start}, and twist to make {@end}."
  }

  claim if not is_loop and @beside is some(other) {
    result.starts_with("Fold it beside bubble {other},")
  }

  claim if not is_loop and @beside is none and @is_locked {
    result.starts_with("Bring it from {@start},")
  }

  if @start == @end {
    shape = if @step.length <= longest_pinch {
      "Pinch it into a bean"
    } else {
      "Fold it into a loop"
    }

    return "{shape}, and lock it at {@end}."
  }

  if @beside is some(other) {
    return "Fold it beside bubble {other}, and lock it at {@end}."
  }

  if @is_locked {
    "Bring it from {@start}, and lock it at {@end}."
  } else {
    "Measure from {@start}, and twist to make {@end}."
  }
}

// Twisting pushes air along the balloon, so only the bubbles' own length is blown up.
pub fn preparation(balloon: Balloon, source: Source) -> Text {
  spec air = balloon.steps.sum(step => step.length)
  spec fetching = match source.offcut_of {
    some(giver) => "Take the {source.length} cm offcut of balloon {giver}. "
    none => ""
  }

  claim result == fetching + "Inflate about {air} cm, leave the rest flat, and knot it."

  bubbles = balloon.steps.sum(step => step.length)
  inflating = "Inflate about {bubbles} cm, leave the rest flat, and knot it."
  giver = source.offcut_of else return inflating
  "Take the {source.length} cm offcut of balloon {giver}. {inflating}"
}

// Shows where a balloon's length goes.
pub fn arithmetic(balloon: Balloon, source: Source, stock: Stock) -> Text {
  // The four amounts add up to the total that's shown.
  spec air = balloon.steps.sum(step => step.length)
  spec slack = balloon.steps.size * stock.twist_allowance
  claim result
    == "Uses {air + slack + 4 + 4} of {source.length} cm: "
      + "{air} for bubbles, {slack} for twists, 4 for the knot and 4 to tie off."

  bubbles = balloon.steps.sum(step => step.length)
  twists = balloon.steps.size * stock.twist_allowance
  "Uses {balloon.length_used(stock)} of {source.length} cm: "
    + "{bubbles} for bubbles, {twists} for twists, "
    + "{knot_allowance} for the knot and {tie_off_allowance} to tie off."
}
