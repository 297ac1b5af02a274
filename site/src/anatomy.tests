import ./design { usual }
import ./network { Stock }
import ./parts { Part, Style }
import ./planner { plan_for }

test "the classic dog is one balloon, twisted from nose to tail" {
  plan = plan_for(build(Design(:red)).bubbles, Stock {}, :double_a_bubble)
  expect plan.balloons.size == 1
  expect plan.steps().map(step => plan.bubbles[step.bubble].name).join(", ")
    == "snout, left ear, right ear, neck, front left leg, front right leg, body, "
      + "back left leg, back right leg, tail"
}

test "at either end of its range, every style is drawn as long as it's twisted" {
  for style in Style.all {
    for length in [style.shortest, style.longest] {
      creature = build(Design(:red, changes: [Piece { style, length, color: :blue }]))
      expect creature.bubbles.any(bubble => bubble.color == :blue and bubble.length == length)
        == not style.is_absent()
      for i, bubble in creature.bubbles {
        expect curves.length_of(creature.shapes[i].line).is_near(F64(bubble.length), 0.4)
      }
    }
  }
}

test "a balloon starts at the nose, even when a horn makes the head an odd twist" {
  unicorn = build(Design(:red, changes: [usual(:unicorn_horn, :red)]))
  plan = plan_for(unicorn.bubbles, Stock {}, :add_a_balloon)
  expect plan.balloons.map(balloon => balloon.steps.size) == [4, 7]
}

test "every balloon after the first is joined to one before it" (
  pieces: List<Piece>,
  stock: Stock,
) {
  plan = plan_for(build(Design(:red, changes: pieces)).bubbles, stock, :double_a_bubble)
  var made = Set<Twist>()
  for balloon in plan.balloons {
    twists = balloon.steps.flat_map(step => [step.start, step.end])
    expect made.size == 0 or twists.any(twist => made.has(twist))
    for twist in twists { made.add(twist) }
  }
}

test "wings that need two balloons get one each" {
  dragon = build(Design(:red, changes: [usual(:dragon_wings, :blue)]))
  plan = plan_for(dragon.bubbles, Stock {}, :double_a_bubble)
  expect plan.balloons.map(balloon => balloon.steps.size) == [10, 3, 3]
}

test "the style with the most twists for every part still fits in a set of twists" {
  knottiest = Part.all.filter_map(part => part.styles().max_by(style => twist_count([style])))
  expect twist_count(knottiest) == 30
}

fn twist_count(styles: [Style]) -> Int {
  build(Design(:red, changes: styles.map(style => usual(style, :red)))).twists.size
}
