// An entertainer who is given only the words of each step, and does just what they say. What she
// ends up holding has to be the creature.
import ./anatomy
import ./color { Color }
import ./design { Design }
import ./guide { instructions_for, preparation }
import ./network { Remedy, Stock, Twist }
import ./offcuts { sources_for }
import ./plan { Plan }
import ./planner { plan_for }
import ./specimens {
  always_doubled, busiest, drawn_design, drawn_with_choices, plan_of, stingiest_stock,
}
import ./supplies { balloons_to_take }
import ./zoo

const alphabet = "A B C D E F G H I J K L M N O P Q R S T U V W X Y Z AA AB AC AD AE AF"

type Latex { color: Color, length: Int }

// `held` is the twist that the unused end of her balloon comes out of, while she has one in hand.
type Twister {
  stock: Stock,
  // The new balloons that she was told to take, and hasn't used yet.
  bag: List<Color>,
  // What she has kept, by the balloon that it's for: the balloon that left it, and the piece.
  kept: Map<Int, (Int, Latex)> = Map(),
  // What's still unused of the balloon that she's working on.
  latex: Latex? = none,
  twists: List<Text> = [],
  bubbles: List<(Text, Text)> = [],
  held: Text? = none,
  knots: Int = 0,
}

fn Twister.prepare(edit self, words: Str, color: Color) {
  expect @latex is none
  match words.cut('.').0.words().list() {
    ["Take", "the", length, "cm", "offcut", "of", "balloon", number] => {
      (giver, offcut) = @kept.swap_remove(@knots + 1) else panic("she kept no such offcut")
      expect number.to_int() == giver and length.to_int() == offcut.length and offcut.color == color
      @latex = offcut
    }
    ["Inflate", ..] => {
      _ = @bag.remove(@bag.find(color) else panic("she has run out of that color"))
      @latex = Latex { color, length: @stock.length }
    }
    else => panic("she can't follow \"{words}\"")
  }
}

fn Twister.use_up(edit self, length: Int) {
  latex = @latex else panic("she has no balloon in hand")
  expect length <= latex.length
  @latex = Latex { ..latex, length: latex.length - length }
}

// Returns what's left.
fn Twister.tie_off(edit self) -> ignorable Latex {
  expect @held.take() is not none
  @use_up(4)
  @latex.take() else panic("she has no balloon in hand")
}

fn Twister.follow(edit self, wording: Str, length: Int) {
  for sentence in wording.strip_suffix(".")?.split_text(". ").list() else [] {
    match sentence.replace(",", "").words().list() {
      ["The", "knot", "is", name] => {
        @make_twist(name)
        @take_up(name)
      }
      ["Tie", "the", "knot", "into", name] => @take_up(name)
      ["Measure", "from", from, "and", "twist", "to", "make", to] => {
        expect @held == from
        @make_twist(to)
        @make_bubble(to, length)
      }
      ["Bring", "it", "from", from, "and", "lock", "it", "at", to] => {
        expect @held == from and from != to
        @make_bubble(to, length)
      }
      ["Fold", "it", "beside", "bubble", number, "and", "lock", "it", "at", to] => {
        (one, other) = @bubbles[(number.to_int() else panic("not a number")) - 1]
        expect one != other
        expect (@held == one and to == other) or (@held == other and to == one)
        @make_bubble(to, length)
      }
      [verb, "it", "into", "a", shape, "and", "lock", "it", "at", at] => {
        expect "{verb} {shape}" == if length <= 9 { "Pinch bean" } else { "Fold loop" }
        expect @held == at
        @make_bubble(at, length)
      }
      ["Tie", "off", "and", "trim", "what's", "left"] => { @tie_off() }
      ["Tie", "off", "and", "keep", "what's", "left", "for", "balloon", number] => {
        taker = number.to_int() else panic("not a number")
        expect not @kept.has(taker)
        offcut = @tie_off()
        @kept[taker] = (@knots, offcut)
      }
      else => panic("she can't follow \"{sentence}\"")
    }
  }
}

fn Twister.make_twist(edit self, name: Str) {
  expect name == alphabet.words().list()[@twists.size]
  @twists.push(name)
}

fn Twister.take_up(edit self, at: Str) {
  expect @held is none and @twists.has(at)
  @held = at
  @knots += 1
  @use_up(4)
}

fn Twister.make_bubble(edit self, to: Str, length: Int) {
  @use_up(length + @stock.twist_allowance)
  expect @twists.has(to)
  @bubbles.push((@held else panic("she has no balloon in hand"), to))
  @held = to
}

fn expect_words_to_make(design: Design, stock: Stock, remedy: Remedy) {
  plan = plan_of(design, stock: stock, remedy: remedy)
  for uses_offcuts in [false, true] {
    expect follow_words(plan, uses_offcuts).twists.size == anatomy.build(design).twists.size
  }
}

fn follow_words(plan: Plan, uses_offcuts: Bool) -> Twister {
  sources = sources_for(plan, uses_offcuts)
  bag = balloons_to_take(sources).flat_map(((color, count)) => List.filled(count, color))
  var twister = Twister { stock: plan.stock, bag }, twist_named = Map<Text, Twist>()
  for instruction in instructions_for(plan) {
    (balloon, source) = (plan.balloons[instruction.balloon - 1], sources[instruction.balloon - 1])
    if instruction.starts_balloon { twister.prepare(preparation(balloon, source), balloon.color) }
    twister.follow(instruction.wording(source), instruction.step.length)
    expect twister.bubbles.size == instruction.number and twister.knots == instruction.balloon

    // Each letter stands for one of the creature's twists throughout.
    (from, to) = twister.bubbles[instruction.number - 1]
    start = twist_named.get_or_insert(from, instruction.step.start)
    end = twist_named.get_or_insert(to, instruction.step.end)
    bubble = plan.bubbles[instruction.step.bubble]
    expect bubble.joins(start, end)
    expect instruction.title.lower_ascii()
      == if bubble.twin_of is none { bubble.name } else { "{bubble.name}, doubled" }
  }

  expect twister.held is none and twister.knots == plan.balloons.size
  expect twister.bag.is_empty() and twister.kept.is_empty()
  twister
}

test "the words alone make each ready-made animal" {
  for animal in zoo.animals {
    for remedy in Remedy.all { expect_words_to_make(animal.design, Stock {}, remedy) }
  }
}

test "the words alone make the busiest creature, and one whose letters go past Z" {
  knottiest = Design(:red)
    .with_style(:jaws)
    .with_style(:antlers)
    .with_style(:beaded_neck)
    .with_style(:spiky_body)
    .with_style(:stilts)
    .with_style(:dragon_wings)
  expect anatomy.build(knottiest).twists.size > 26
  for design in [busiest(), knottiest, always_doubled(busiest()), always_doubled(knottiest)] {
    for remedy in Remedy.all { expect_words_to_make(design, stingiest_stock, remedy) }
  }
}

test "the words alone make any creature" (seed: u64, stock: Stock, remedy: Remedy) {
  expect_words_to_make(drawn_design(seed), stock, remedy)
  expect_words_to_make(drawn_with_choices(seed), stock, remedy)
}
