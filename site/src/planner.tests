import ./anatomy
import ./color { Color }
import ./design { Design, usual }
import ./fewest { are_alike, fewest_balloons, fewest_with_twins }
import ./network { Twist }
import ./parts { Part, Style }
import ./routes { stretches }
import ./specimens {
  always_doubled, drawn_design, drawn_stock, drawn_with_choices, plan_of, ready_made, red,
}
import ./twins { indexes }
import ./zoo

// The bubbles that have a twin.
fn doubled_in(plan: Plan) -> List<Int> { plan.bubbles.filter_map(bubble => bubble.twin_of) }

test "the classic dog is one balloon, twisted from nose to tail" {
  plan = plan_of(Design(:red))
  expect plan.balloons.size == 1
  expect plan.steps().map(step => plan.bubbles[step.bubble].name).join(", ")
    == "snout, left ear, right ear, neck, front left leg, front right leg, body, "
      + "back left leg, back right leg, tail"
}

test "a balloon starts at the nose, even when a horn makes the head an odd twist" {
  unicorn = Design(:red, changes: [usual(:unicorn_horn, :red)])
  plan = plan_of(unicorn, remedy: :add_a_balloon)
  expect plan.balloons.map(balloon => balloon.steps.size) == [4, 7]
}

test "wings that need two balloons get one each" {
  plan = plan_of(Design(:red, changes: [usual(:dragon_wings, :blue)]))
  expect plan.balloons.map(balloon => balloon.steps.size) == [10, 3, 3]
}

test "a fork is made from one balloon by doubling its shortest prong" {
  fork = [red(0, 1, 20), red(1, 2, 8), red(1, 3, 12)]
  doubling = plan_for(fork, Stock {}, :double_a_bubble)
  expect doubled_in(doubling) == [1]
  expect doubling.steps().map(step => step.bubble) == [0, 1, 3, 2]
  expect doubling.balloons.size == 1

  adding = plan_for(fork, Stock {}, :add_a_balloon)
  expect doubled_in(adding).is_empty() and adding.balloons.size == 2
}

test "nothing is doubled if the twin wouldn't fit on the balloon" {
  // With a twin of the shortest prong, this takes 4 + 139 + 8 + 4 = 155 cm.
  fork = [red(0, 1, 50), red(1, 2, 20), red(1, 3, 49)]
  expect doubled_in(plan_for(fork, Stock { length: 154 }, :double_a_bubble)).is_empty()
  expect doubled_in(plan_for(fork, Stock { length: 155 }, :double_a_bubble)) == [1]
}

test "one long bubble is doubled where two short ones, with their twists, wouldn't fit" {
  // These take 83 cm. A second leg takes 24 more, and a second tail and pom-pom would take 27.
  rump = [red(0, 1, 19), red(0, 2, 19), red(0, 3, 12), red(3, 4, 5)]
  plan = plan_for(rump, Stock { length: 107, twist_allowance: 5 }, :double_a_bubble)
  expect doubled_in(plan) == [0] and plan.balloons.size == 1
}

fn dog_with(one: Style, other: Style) -> List<Bubble> {
  anatomy.build(Design(:red).with_style(one).with_style(other)).bubbles
}

test "a dog with feelers and a fan tail takes two balloons, though not by the cheapest doubling" {
  expect plan_for(dog_with(:feelers, :fan_tail), Stock {}, :double_a_bubble).balloons.size == 2
}

test "a dog with jaws and a hump takes two balloons with one twin, so it doesn't get a second" {
  plan = plan_for(dog_with(:jaws, :humped_body), Stock {}, :double_a_bubble)
  expect (plan.balloons.size, doubled_in(plan).size) == (2, 1)
}

test "one of a pair is never doubled" {
  fork = [red(0, 1, 20), red(1, 2, 5), red(1, 2, 5), red(2, 3, 20), red(1, 4, 30), red(2, 5, 25)]
  expect not doubled_in(plan_for(fork, Stock { length: 160 }, :double_a_bubble))
    .any(i => i == 1 or i == 2)
}

test "no twin is added that would have to be split off" (seed: u64, stock: Stock) {
  plan = plan_of(drawn_design(seed), stock: stock)
  for i, bubble in plan.bubbles {
    original = bubble.twin_of else continue
    expect balloon_of(plan, i) == balloon_of(plan, original)
  }
}

fn balloon_of(plan: Plan, index: Int) -> Int {
  plan.balloons.find_where(it => it.steps.any(step => step.bubble == index)) else panic("not made")
}

fn balloons_with(plan: Plan, names: [Text]) -> Int {
  plan.balloons.count(it => it.steps.any(step => names.has(plan.bubbles[step.bubble].name)))
}

test "the Bunny's front legs come from one balloon, and so does the Flamingo's body" {
  bunny = plan_of(ready_made("Bunny"))
  expect bunny.balloons.size == 3
  expect balloons_with(bunny, ["front left leg", "front right leg"]) == 1

  flamingo = plan_of(ready_made("Flamingo"))
  expect flamingo.balloons.size == 3 and balloons_with(flamingo, ["back", "flank"]) == 1
}

test "a plump body that just fits has a balloon to itself, and one that doesn't is split" {
  dog = Design(:pink).with_style(:plump_body).with_length(:body, 32)
  exact = plan_of(dog, stock: Stock { length: 110 })
  expect exact.balloons.size == 3 and balloons_with(exact, ["back", "flank"]) == 1
  expect exact.balloons.any(it => it.steps.map(step => step.length) == [32, 32, 32])
  expect balloons_with(plan_of(dog, stock: Stock { length: 109 }), ["back", "flank"]) > 1
}

fn twin_names(plan: Plan) -> List<Text> { doubled_in(plan).map(index => plan.bubbles[index].name) }

test "a dog on stilts has both front legs or both back legs doubled" {
  plan = plan_of(Design(:pink).with_style(:stilts).with_length(:legs, 20))
  expect plan.balloons.size == 2
  expect ["front", "back"].any(end => twin_names(plan) == ["{end} left leg", "{end} right leg"])
}

test "the Dragon has its head and both spikes doubled" {
  plan = plan_of(ready_made("Dragon"))
  expect (plan.balloons.size, plan.bubbles.size) == (6, 24)
  expect twin_names(plan) == ["head", "spike", "spike"]
}

test "prongs that match are doubled together, so three of them never are" {
  prongs = [("left prong", 2), ("right prong", 3), ("prong", 4)].map(((name, to)) => Bubble {
    ..red(1, to, 5),
    name,
  })

  expect doubled_in(plan_for([red(0, 1, 70)] + prongs[..2], Stock {}, :double_a_bubble)) == [1, 2]
  expect doubled_in(plan_for(prongs, Stock {}, :double_a_bubble)).is_empty()

  // The same name in another part is no match.
  apart = prongs[..2] + [Bubble { ..prongs[2], part: :tail }]
  expect doubled_in(plan_for(apart, Stock {}, :double_a_bubble)) == [2]
}

test "Never leaves the planner the other prongs, and Always needs no saving" {
  shunned = [red(0, 1, 20), Bubble { ..red(1, 2, 8), twin_choice: :never }, red(1, 3, 12)]
  expect doubled_in(plan_for(shunned, Stock {}, :double_a_bubble)) == [2]

  line = [red(0, 1, 20), Bubble { ..red(1, 2, 8), twin_choice: :always }]
  for remedy in Remedy.all { expect doubled_in(plan_for(line, Stock {}, remedy)) == [1] }
}

test "her twins don't count toward the planner's two" {
  var star = [1, 2, 3, 4, 5].map(tip => red(0, tip, 4 + tip))
  star[4].twin_choice = :always
  plan = plan_for(star, Stock {}, :double_a_bubble)
  expect doubled_in(plan) == [4, 0, 1] and plan.balloons.size == 1
}

test "a part with its own balloon has two twins of its own" {
  star = [1, 2, 3, 4].map(tip => red(0, tip, 4 + tip))
  horns = [5, 6, 7, 8].map(tip => Bubble { ..red(0, tip, tip), part: :horns, owner: :horns })
  plan = plan_for(star + horns, Stock {}, :double_a_bubble)
  expect doubled_in(plan) == [0, 1, 4, 5] and plan.balloons.size == 2
}

fn lengths_used(plan: Plan) -> List<Int> { plan.balloons.map(it => it.length_used(plan.stock)) }

test "the Dragon and the Reindeer follow her choices" {
  shunned = plan_of(ready_made("Dragon").with_twin_choice(:body, "spike", :never))
  expect (shunned.balloons.size, shunned.bubbles.size) == (7, 22)

  wanted =
    plan_of(ready_made("Dragon").with_twin_choice(:body, "spike", :always), remedy: :add_a_balloon)
  expect (wanted.balloons.size, wanted.bubbles.size) == (7, 23)

  reindeer = plan_of(ready_made("Reindeer").with_twin_choice(:horns, "inner tine", :never))
  expect twin_names(reindeer) == ["left outer tine", "right outer tine"]
  expect reindeer.balloons.size == 4 and plan_of(ready_made("Reindeer")).balloons.size == 4
}

test "the Dog's two tails come from one balloon, even when it then takes two" {
  dog = Design(:pink).with_twin_choice(:tail, "tail", :always)
  for remedy in Remedy.all {
    expect lengths_used(plan_of(dog, remedy: remedy)) == [149]
    short = plan_of(dog, stock: Stock { length: 148 }, remedy: remedy)
    expect (short.balloons.size, short.bubbles.size, balloons_with(short, ["tail"])) == (2, 11, 1)
  }
}

test "the Dog's ears take one balloon of their own, and its legs take two" {
  expect lengths_used(plan_of(Design(:pink).with_own_balloon(:ears, true))) == [113, 32]
  expect lengths_used(plan_of(Design(:pink).with_own_balloon(:legs, true))) == [85, 34, 34]
}

test "a part with its own balloon is planned just as if it had a color of its own" (
  seed: u64,
  part: Part,
  stock: Stock,
  remedy: Remedy,
) {
  design = drawn_with_choices(seed).with_own_balloon(part, false)
  own = plan_of(design.with_own_balloon(part, true), stock: stock, remedy: remedy)
  black = plan_of(design.with_color(part, :black), stock: stock, remedy: remedy)
  expect doubled_in(own) == doubled_in(black) and lengths_used(own) == lengths_used(black)
  expect own.steps().map(step => step.bubble) == black.steps().map(step => step.bubble)
}

type SmallTwist = Int where 0 <= it <= 6
type Sketch = List<(SmallTwist, SmallTwist, network.BubbleLength, Bool)> where it.size <= 14

test "bubbles are doubled only when that saves a balloon" (sketch: Sketch, stock: Stock) {
  bubbles = sketch.map(((from, to, length, is_red)) => {
    Bubble { ..red(from, to, length), color: if is_red { Color.red } else { Color.blue } }
  })

  doubling = plan_for(bubbles, stock, :double_a_bubble)
  adding = plan_for(bubbles, stock, :add_a_balloon)
  expect doubling.balloons.size == propose(bubbles, stock, :double_a_bubble).routes.size
  if doubled_in(doubling).is_empty() {
    expect doubling.balloons.size == adding.balloons.size
  } else {
    expect doubling.balloons.size < adding.balloons.size
  }
}

fn needless_balloons(plan: Plan) -> Int {
  plan.balloons.size - fewest_balloons(plan.bubbles, plan.stock)
}

test "a ready-made animal gets the fewest balloons possible, whatever the settings" {
  set_time_limit(120s)
  for animal in zoo.animals {
    bubbles = anatomy.build(animal.design).bubbles
    for length in 90..=160 {
      for twist_allowance in 1..=5 {
        for remedy in Remedy.all {
          expect needless_balloons(plan_for(bubbles, Stock { length, twist_allowance }, remedy))
            == 0
        }
      }
    }
  }
}

// No other choice of twins would save a balloon, and she couldn't do without any set of these.
fn expect_best_doubling(bubbles: [Bubble]) {
  plan = plan_for(bubbles, Stock {}, :double_a_bubble)
  expect plan.balloons.size == fewest_with_twins(bubbles, Stock {})
  extras = plan.bubbles[bubbles.size..]
  for twin in extras {
    without = bubbles + extras.filter(other => not are_alike(twin, other))
    expect fewest_balloons(without, Stock {}) > plan.balloons.size
  }
}

test "a dog with any two parts swapped gets the best doubling" {
  set_time_limit(120s)
  for one in Style.all {
    for other in Style.all {
      if Int(one.part) < Int(other.part) { expect_best_doubling(dog_with(one, other)) }
    }
  }
}

test "a thousand surprises get the best doubling" {
  set_time_limit(120s)
  for seed in u64(0)..1000 {
    expect_best_doubling(anatomy.build(zoo.surprise(seed)).bubbles)
  }
}

// The search has a fixed effort, so it misses a few. These are its scores today, on creatures that
// are the same in every run. Tighten them when it improves. A new style changes the creatures.
test "of a thousand creatures, few get a needless balloon, with doubling or without" {
  set_time_limit(120s)
  var wasteful = 0, with_doubling = 0
  for seed in u64(0)..1000 {
    (bubbles, stock) = (anatomy.build(drawn_design(seed)).bubbles, drawn_stock(seed))
    adding = plan_for(bubbles, stock, :add_a_balloon)
    needless = needless_balloons(adding)
    expect 0 <= needless <= 1
    wasteful += needless
    with_doubling += plan_for(bubbles, stock, :double_a_bubble).balloons.size
  }

  expect wasteful <= 19
  expect with_doubling <= 6532
}

test "with her choices, even every set at Always, few creatures get a needless balloon" {
  set_time_limit(120s)
  var with_choices = 0, all_doubled = 0
  for seed in u64(0)..300 {
    (design, stock) = (drawn_with_choices(seed), drawn_stock(seed))
    with_choices += needless_balloons(plan_of(design, stock: stock))
    all_doubled += needless_balloons(plan_of(always_doubled(drawn_design(seed)), stock: stock))
  }

  expect with_choices <= 8 and all_doubled <= 48
}

// Each bubble hangs from a twist that's already there, so they're all joined, and none is a pair.
type Branches = List<(SmallTwist, ShortLength)> where 1 <= it.size <= 6
type ShortLength = Int where 3 <= it <= 24

test "if doubling one or two bubbles allows a single route, that's what is done" (
  branches: Branches,
  twist_allowance: network.TwistAllowance,
) {
  var bubbles = List<Bubble>()
  for i, (from, length) in branches { bubbles.push(red(from % (i + 1), i + 1, length)) }

  for i, one in bubbles {
    for j, other in bubbles[..i + 1] {
      doubled = if j == i { bubbles + [one] } else { bubbles + [one, other] }

      // The tightest balloon is where a poor choice shows.
      needed = 4 + doubled.sum(bubble => bubble.length + twist_allowance) + 4
      stock = Stock { length: needed.clamp(90, 160), twist_allowance }
      if fewest_balloons(doubled, stock) == 1 {
        expect plan_for(bubbles, stock, :double_a_bubble).balloons.size == 1
      }
    }
  }
}

test "the planner adds at most two twins to a stretch, and they save a balloon there" (
  seed: u64,
  has_choices: Bool,
  stock: Stock,
) {
  bubbles =
    anatomy.build(if has_choices { drawn_with_choices(seed) } else { drawn_design(seed) }).bubbles
  doubling = plan_for(bubbles, stock, :double_a_bubble)
  adding = plan_for(bubbles, stock, :add_a_balloon)
  expect Set.of(doubled_in(doubling)).size == doubled_in(doubling).size
  for stretch in stretches(bubbles, indexes(bubbles)) {
    count = doubled_in(doubling)
      .count(index => stretch.has(index) and bubbles[index].twin_choice != :always)
    saved = balloons_in(adding, stretch) - balloons_in(doubling, stretch)
    expect count <= 2 and (if count == 0 { saved == 0 } else { saved > 0 })
  }
}

fn balloons_in(plan: Plan, stretch: [Int]) -> Int {
  plan.balloons.count(balloon => {
    index = balloon.steps[0].bubble
    stretch.has(plan.bubbles[index].twin_of else index)
  })
}
