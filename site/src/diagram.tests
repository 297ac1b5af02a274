import math
import ./design { Design, Piece, usual }
import ./guide { instructions_for }
import ./network { Remedy, Stock, Twist }
import ./sketches
import ./specimens {
  Degrees, always_doubled, busiest, drawn_design, drawn_with_choices, ready_made, stingiest_stock,
}
import ./stage

fn bubbles_in(picture: Scene, finish: Finish) -> List<Int> {
  picture.sausages.filter(it => it.finish == finish).map(it => it.bubble).sorted()
}

test "the dog's third picture has the snout and one ear made, and locks the other ear at B" {
  model = Sculpture(Design(:red))
  picture = of_step(model, instructions_for(model.plan)[2], sketches.frame)
  expect bubbles_in(picture, :faded) == [0, 1]
  expect bubbles_in(picture, :featured) == [2]
  expect bubbles_in(picture, :ghost) == [3, 4, 5, 6, 7, 8, 9]
  expect picture.labels.map(it => "{it.kind.name} {it.text}")
    == ["length 10 cm", "twist C", "lock B"]

  // The tip of the ears is above the head, where the lock is.
  expect picture.labels[1].points_to.y < picture.labels[2].points_to.y
}

test "each picture features its own bubble, whole, with labels that don't overlap" (
  changes: List<Piece>,
) {
  expect_clear_pictures(changes)
}

test "the letters fit round a tiny nose on a large creature" {
  nose = Piece { style: :button_nose, length: 7, color: :red }
  expect_clear_pictures([nose, usual(:ruff, :red), usual(:unicorn_horn, :red)])
}

fn expect_clear_pictures(changes: [Piece]) {
  model = Sculpture(Design(:red, changes: changes))
  for instruction in instructions_for(model.plan) {
    picture = of_step(model, instruction, sketches.frame)
    expect bubbles_in(picture, :featured) == [instruction.step.bubble]
    expect bubbles_in(picture, :faded).size == instruction.number - 1
    for point in picture.sausages[picture.sausages.size - 1].spine {
      expect 0.0 < point.x < sketches.frame.width and 0.0 < point.y < sketches.frame.height
    }

    for i, label in picture.labels {
      for other in picture.labels[..i] { expect gap_between(label, other) >= 0.0 }
    }
  }
}

fn gap_between(one: Label, other: Label) -> F64 {
  flat_parts = one.half_width() + other.half_width() - one.size - other.size
  across = max(0.0, (one.at.x - other.at.x).abs() - flat_parts)
  across.hypot(one.at.y - other.at.y) - one.size - other.size
}

test "the route map numbers each bubble once, with its step" (changes: List<Piece>) {
  model = Sculpture(Design(:red, changes: changes))
  map = of_routes(model, scene.portrait(model, sketches.frame, camera.usual_turn))
  expect map.labels.size == map.sausages.size
  expect map.trails.map(trail => trail.color) == model.plan.balloons.map(balloon => balloon.color)
  for instruction in instructions_for(model.plan) {
    label = map.labels.first_where(it => it.text == "{instruction.number}") else panic("no label")
    expect map.sausages.any(
      it => it.bubble == instruction.step.bubble and it.spine.has(label.points_to)
    )

    // It leaves its bubble only if it would cover an earlier number there.
    in_place = Label { ..label, at: label.points_to }
    earlier = map.labels[..instruction.number - 1]
    expect label == in_place or earlier.any(other => gap_between(in_place, other) < 0.0)
  }
}

fn expect_readable_numbers(model: Sculpture, turn: F64) {
  labels = of_routes(model, scene.portrait(model, stage.frame, turn)).labels
  for i, label in labels {
    expect label.half_width() < label.at.x < stage.frame.width - label.half_width()
    expect label.size < label.at.y < stage.frame.height - label.size
    for other in labels[..i] { expect gap_between(label, other) >= 0.0 }
  }
}

test "the numbers on the Reindeer's ruff don't cover each other" {
  expect_readable_numbers(Sculpture(ready_made("Reindeer")), camera.usual_turn)
}

test "from any side, every number on the route map can be read" (seed: u64, degrees: Degrees) {
  expect_readable_numbers(Sculpture(drawn_design(seed)), F64(degrees) * math.pi / 180.0)
}

test "the busiest creature's numbers can be read all the way round" {
  model = Sculpture(busiest())
  for degrees in 0..360 by 5 {
    expect_readable_numbers(model, F64(degrees) * math.pi / 180.0)
  }
}

fn expect_every_knot_to_show(model: Sculpture, turn: F64) {
  map = of_routes(model, scene.portrait(model, stage.frame, turn))
  expect map.trails.size == model.plan.balloons.size
  for i, trail in map.trails {
    knot = trail.knot
    expect knot_radius < knot.x < stage.frame.width - knot_radius
    expect knot_radius < knot.y < stage.frame.height - knot_radius
    expect map.trails[..i].all(other => (other.knot - knot).length() >= 2.0 * knot_radius)
    for label in map.labels {
      across = max(0.0, (label.at.x - knot.x).abs() - (label.half_width() - label.size))
      expect across.hypot(label.at.y - knot.y) >= label.size + knot_radius
    }
  }
}

test "the Dragon's six knots all show, each at its own twist or right beside it" {
  model = Sculpture(ready_made("Dragon"))
  expect_every_knot_to_show(model, camera.usual_turn)
  trails = of_routes(model, scene.portrait(model, stage.frame, camera.usual_turn)).trails
  gaps = trails.map(trail => (trail.knot - trail.points[0]).length())
  expect gaps.size == 6 and gaps.count(gap => gap == 0.0) == 4
  expect gaps.all(gap => gap < 2.5 * knot_radius)
}

test "from any side, no knot is hidden by another or by a number" (
  seed: u64,
  stock: Stock,
  degrees: Degrees,
) {
  model = Sculpture(drawn_with_choices(seed), stock: stock)
  expect_every_knot_to_show(model, F64(degrees) * math.pi / 180.0)
}

test "with every set at Always, the busiest creature's knots and numbers show all the way round" {
  model = Sculpture(always_doubled(busiest()), stock: stingiest_stock)
  for degrees in 0..360 by 5 {
    expect_every_knot_to_show(model, F64(degrees) * math.pi / 180.0)
    expect_readable_numbers(model, F64(degrees) * math.pi / 180.0)
  }
}

// Every place in a picture where a bubble that's at this twist ends.
fn places_of(twist: Twist, model: Sculpture, sausages: [Sausage]) -> List<Point> {
  sausages.flat_map(sausage => {
    bubble = model.plan.bubbles[sausage.bubble]
    ends = [(bubble.from, sausage.from), (bubble.to, sausage.to)]
    ends.filter(end => end.0 == twist).map(end => end.1)
  })
}

test "a step's letters point at their own twists, and just the earlier bubbles are made" (
  seed: u64,
  remedy: Remedy,
) {
  set_time_limit(120s)
  model = Sculpture(drawn_design(seed), remedy: remedy)
  var made = List<Int>()
  for instruction in instructions_for(model.plan) {
    picture = of_step(model, instruction, sketches.frame)
    expect bubbles_in(picture, :faded) == made.sorted()
    made.push(instruction.step.bubble)

    // The new bubble is turned to run from its start, so the others show where the twists are.
    newest = picture.sausages[picture.sausages.size - 1]
    others = picture.sausages[..picture.sausages.size - 1]
    expect places_of(instruction.step.start, model, others).all(place => place == newest.from)
    expect places_of(instruction.step.end, model, others).all(place => place == newest.to)
    for label in picture.labels {
      if label.kind == :length { expect newest.spine.has(label.points_to) }
      if label.text == instruction.start { expect label.points_to == newest.from }
      if label.text == instruction.end { expect label.points_to == newest.to }
    }
  }
}

test "a balloon's route runs from its knot through each of its bubbles, and never jumps" (
  seed: u64,
  stock: Stock,
  remedy: Remedy,
) {
  model = Sculpture(drawn_design(seed), stock: stock, remedy: remedy)
  portrait = scene.portrait(model, sketches.frame, camera.usual_turn)
  map = of_routes(model, portrait)
  for i, balloon in model.plan.balloons {
    var points = List<Point>()
    for step in balloon.steps {
      sausage = portrait.sausages.first_where(it => it.bubble == step.bubble) else panic("missing")
      start = places_of(step.start, model, portrait.sausages)[0]
      end = places_of(step.end, model, portrait.sausages)[0]
      spine = if start == sausage.from { sausage.spine } else { sausage.spine.reversed() }
      points.append([start] + spine + [end])
    }

    expect map.trails[i].points == points
  }
}
