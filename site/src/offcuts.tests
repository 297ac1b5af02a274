import ./design { Design }
import ./network { Bubble, Remedy, Stock }
import ./parts { Part }
import ./specimens { drawn_design, drawn_with_choices, plan_of, ready_made }

fn reuses(plan: Plan) -> List<Text> {
  var lines = List<Text>()
  for i, source in sources_for(plan, true) {
    giver = source.offcut_of else continue
    used = plan.balloons[i].length_used(plan.stock)
    lines.push("{i + 1} uses {used} of {source.length} from {giver}")
  }

  lines
}

test "the Dragon's first wing is made from what its horn leaves, if that's long enough" {
  dragon = ready_made("Dragon")
  expect reuses(plan_of(dragon)) == ["5 uses 93 of 131 from 2"]
  expect reuses(plan_of(dragon, stock: Stock { length: 112 })) == ["5 uses 93 of 93 from 2"]
  expect reuses(plan_of(dragon, stock: Stock { length: 111 })).is_empty()
}

test "what's left of an offcut is an offcut too" {
  expect reuses(plan_of(ready_made("Reindeer"), remedy: :add_a_balloon))
    == ["3 uses 21 of 103 from 2", "4 uses 34 of 82 from 3", "6 uses 115 of 123 from 1"]
}

test "a balloon takes the shortest offcut that's long enough" {
  var dragon = ready_made("Dragon")
  for part in Part.all { dragon = dragon.with_color(part, :green) }
  expect reuses(plan_of(dragon)) == ["4 uses 28 of 37 from 3", "5 uses 83 of 96 from 1"]
}

test "of two offcuts of one length, a balloon takes the earlier" {
  plan = plan_of(ready_made("Pegasus").with_length(:wings, 34).with_color(:tail, :purple))
  expect plan.balloons[3..5].map(it => it.length_used(plan.stock)) == [95, 95]
  expect reuses(plan) == ["6 uses 44 of 55 from 4"]
}

test "the Dog, the Giraffe and the Bunny use no offcut" {
  plan = plan_of(ready_made(each("Dog", "Giraffe", "Bunny")))
  expect sources_for(plan, true) == sources_for(plan, false)
}

test "a part with its own balloon shares offcuts only with itself" {
  // The ears use 32 cm, and the rest of the Dog leaves 37.
  expect reuses(plan_of(Design(:pink).with_own_balloon(:ears, true))).is_empty()

  // The rest leaves 65 cm, which would be the shorter offcut for either pair of legs.
  expect reuses(plan_of(Design(:pink).with_own_balloon(:legs, true))) == ["3 uses 34 of 116 from 2"]

  // The horn doesn't give its offcut to a wing.
  expect reuses(plan_of(ready_made("Dragon").with_own_balloon(:horns, true))).is_empty()
}

test "a part with its own balloon gets the offcuts that it would in a color of its own" (
  seed: u64,
  part: Part,
  stock: Stock,
) {
  design = drawn_with_choices(seed).with_own_balloon(part, false)
  expect reuses(plan_of(design.with_own_balloon(part, true), stock: stock))
    == reuses(plan_of(design.with_color(part, :black), stock: stock))
}

expect sources_for(Plan([], Stock {}, []), true).is_empty()

// She keeps a pile of scraps on her table. For each balloon she takes the shortest of its color
// that's long enough, and the earliest on a tie. This shares no code with what it checks.
fn reuses_by_hand(plan: Plan) -> List<Text> {
  var pile = List<(Int, Int, Color)>(), lines = List<Text>()
  for i, balloon in plan.balloons {
    used = 8 + balloon.steps.sum(step => step.length + plan.stock.twist_allowance)
    var in_hand: Int = plan.stock.length
    pile.sort_by(((length, number, _)) => (length, number))
    if pile.find_where(((length, _, color)) => color == balloon.color and length >= used)
        is some(at) {
      (length, number, _) = pile.remove(at)
      lines.push("{i + 1} uses {used} of {length} from {number}")
      in_hand = length
    }

    pile.push((in_hand - used, i + 1, balloon.color))
  }

  lines
}

test "any creature gets the offcuts that she would pick by hand" (
  seed: u64,
  stock: Stock,
  remedy: Remedy,
) {
  plan = plan_of(drawn_design(seed), stock: stock, remedy: remedy)
  expect reuses(plan) == reuses_by_hand(plan)
}

// Lengths come in steps of 10 cm, so that ties are common.
type Tens = Int where 1 <= it <= 7

test "so does any run of balloons" (loops: List<(Tens, Bool)>, stock: Stock) {
  bubbles = loops.map(((tens, is_red)) => {
    Bubble { from: 0, to: 0, length: tens * 10, color: if is_red { :red } else { :blue } }
  })

  plan = Plan(bubbles, stock, [])
  expect reuses(plan) == reuses_by_hand(plan)
}
