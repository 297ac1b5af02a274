import ./color { Color }
import ./design { Piece, usual }
import ./offcuts { sources_for }
import ./specimens { plan_of, plan_with, ready_made }
import ./supplies { balloons_to_take, offcut_tally }

fn lines(plan: Plan, uses_offcuts: Bool = false) -> List<Text> {
  sources = sources_for(plan, uses_offcuts)
  instructions_for(plan).map(it => {
    "{it.title} {it.step.length}: {it.wording(sources[it.balloon - 1])}"
  })
}

expect [0, 25, 26, 27, 52].map(index => letter(index)).join(" ") == "A Z AA AB BA"

test "the dog is locked at its head, its shoulders and its hips" {
  expect lines(plan_with([])) == [
    "Snout 10: The knot is A. Measure from A, and twist to make B.",
    "Left ear 10: Measure from B, and twist to make C.",
    "Right ear 10: Fold it beside bubble 2, and lock it at B.",
    "Neck 9: Measure from B, and twist to make D.",
    "Front left leg 11: Measure from D, and twist to make E.",
    "Front right leg 11: Fold it beside bubble 5, and lock it at D.",
    "Body 16: Measure from D, and twist to make F.",
    "Back left leg 11: Measure from F, and twist to make G.",
    "Back right leg 11: Fold it beside bubble 8, and lock it at F.",
    "Tail 10: Measure from F, and twist to make H. Tie off, and trim what's left.",
  ]
}

test "wings of another color are tied in at the shoulders" {
  plan = plan_with([usual(:loop_wings, :blue)])
  expect lines(plan)[10..] == [
    "Left wing 48: Tie the knot into D. Fold it into a loop, and lock it at D.",
    "Right wing 48: Fold it into a loop, and lock it at D. Tie off, and trim what's left.",
  ]
  expect balloons_to_take(sources_for(plan, false)) == [(Color.red, 1), (Color.blue, 1)]
}

test "a horn of another color is tied in at the head, and its tip is a new twist" {
  expect lines(plan_with([usual(:unicorn_horn, :blue)]))[10]
    == "Horn 15: Tie the knot into B. Measure from B, and twist to make I. Tie off, and trim what's left."
}

test "a doubled horn goes out and comes back" {
  plan =
    plan_with([usual(:round_ears, :red), Piece { style: :unicorn_horn, length: 8, color: :red }])
  expect lines(plan)[2..5] == [
    "Right ear 6: Pinch it into a bean, and lock it at B.",
    "Horn 8: Measure from B, and twist to make C.",
    "Horn, doubled 8: Fold it beside bubble 4, and lock it at B.",
  ]
}

test "the instructions are split into balloons just as the plan is" (changes: List<Piece>) {
  plan = plan_with(changes)
  instructions = instructions_for(plan)
  for i, balloon in plan.balloons {
    own = instructions.filter(it => it.balloon == i + 1)
    expect own.map(it => it.step) == balloon.steps
    for j, it in own {
      expect it.starts_balloon == (j == 0) and it.ends_balloon == (j == own.size - 1)
    }
  }
}

test "the Reindeer's third balloon is made from an offcut, and leaves one for the fourth" {
  plan = plan_of(ready_made("Reindeer"), remedy: :add_a_balloon)
  sources = sources_for(plan, true)
  expect balloons_to_take(sources) == [(Color.brown, 1), (Color.yellow, 1), (Color.red, 1)]
  expect offcut_tally(sources) == "3 offcuts" and offcut_tally(sources_for(plan, false)) is none
  expect preparation(plan.balloons[2], sources[2])
    == "Take the 103 cm offcut of balloon 2. Inflate about 11 cm, leave the rest flat, and knot it."
  expect arithmetic(plan.balloons[2], sources[2], plan.stock)
    == "Uses 21 of 103 cm: 11 for bubbles, 2 for twists, 4 for the knot and 4 to tie off."
  expect lines(plan, uses_offcuts: true)
      .filter_map(it => it.cut_text("Tie off, and ").1.map(end => Text(end)))
    == [
      "keep what's left for balloon 6.",
      "keep what's left for balloon 3.",
      "keep what's left for balloon 4.",
      "trim what's left.",
      "trim what's left.",
      "trim what's left.",
    ]
}
