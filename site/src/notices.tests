import ./design { Design }
import ./guide { instructions_for }
import ./network { Stock, Twist }
import ./specimens { drawn_with_choices, plan_of }

test "there's one notice for each bundle that's split, and no other" (seed: u64, stock: Stock) {
  plan = plan_of(drawn_with_choices(seed), stock: stock)
  instructions = instructions_for(plan)
  var split = Set<(Twist, Twist)>()
  for it in instructions {
    if it.beside is some(number) and instructions[number - 1].balloon != it.balloon {
      split.add((min(it.step.start, it.step.end), max(it.step.start, it.step.end)))
    }
  }

  expect split_notices(plan).size == split.size
}

test "a neck at Always that's too long for one balloon is still doubled, and says what it needs" {
  dog = Design(:pink).with_length(:neck, 45).with_twin_choice(:neck, "neck", :always)
  plan = plan_of(dog, stock: Stock { length: 90 })
  [one, other] =
    instructions_for(plan).filter(it => it.step.length == 45) else panic("not two necks")
  expect one.balloon != other.balloon
  expect split_notices(plan) == [
    "The neck and its twin are too long for one balloon, so they're split. "
      + "Together they need a balloon of 102 cm.",
  ]
}
