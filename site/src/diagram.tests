import ./design { Design, Piece, usual }
import ./guide { instructions_for }

const frame = Frame { width: 440.0, height: 350.0, margin: 20.0 }

fn bubbles_in(picture: Scene, finish: Finish) -> List<Int> {
  picture.sausages.filter(it => it.finish == finish).map(it => it.bubble).sorted()
}

test "the dog's third picture has the snout and one ear made, and locks the other ear at B" {
  model = Sculpture(Design(:red))
  picture = of_step(model, instructions_for(model.plan)[2], frame)
  expect bubbles_in(picture, :faded) == [0, 1]
  expect bubbles_in(picture, :featured) == [2]
  expect bubbles_in(picture, :ghost) == [3, 4, 5, 6, 7, 8, 9]
  expect picture.labels.map(it => "{it.kind.name} {it.text}")
    == ["length 10 cm", "twist C", "lock B"]

  // The tip of the ears is above the head, where the lock is.
  expect picture.labels[1].points_to.y < picture.labels[2].points_to.y
}

test "each picture features its own bubble, whole, with labels that don't overlap" (
  changes: List<Piece>,
) {
  expect_clear_pictures(changes)
}

test "the letters fit round a tiny nose on a large creature" {
  nose = Piece { style: :button_nose, length: 7, color: :red }
  expect_clear_pictures([nose, usual(:ruff, :red), usual(:unicorn_horn, :red)])
}

fn expect_clear_pictures(changes: [Piece]) {
  model = Sculpture(Design(:red, changes: changes))
  for instruction in instructions_for(model.plan) {
    picture = of_step(model, instruction, frame)
    expect bubbles_in(picture, :featured) == [instruction.step.bubble]
    expect bubbles_in(picture, :faded).size == instruction.number - 1
    for point in picture.sausages[picture.sausages.size - 1].spine {
      expect 0.0 < point.x < frame.width and 0.0 < point.y < frame.height
    }

    for i, label in picture.labels {
      for other in picture.labels[..i] { expect gap_between(label, other) >= 0.0 }
    }
  }
}

fn gap_between(one: Label, other: Label) -> F64 {
  flat_parts = one.half_width() + other.half_width() - 2.0 * one.size
  across = max(0.0, (one.at.x - other.at.x).abs() - flat_parts)
  across.hypot(one.at.y - other.at.y) - 2.0 * one.size
}

test "the route map numbers each bubble once, with its step" (changes: List<Piece>) {
  model = Sculpture(Design(:red, changes: changes))
  map = of_routes(model, scene.portrait(model, frame, camera.usual_turn))
  expect map.labels.size == map.sausages.size
  expect map.trails.map(trail => trail.color) == model.plan.balloons.map(balloon => balloon.color)
  for instruction in instructions_for(model.plan) {
    label = map.labels.first_where(it => it.text == "{instruction.number}") else panic("no label")
    expect map.sausages.any(it => it.bubble == instruction.step.bubble and it.spine.has(label.at))
  }
}
