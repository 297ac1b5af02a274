import math
import ./design { Piece }
import ./parts { Style }
import ./specimens { always_doubled, busiest, drawn_design, drawn_with_choices, stingiest_stock }

// These look only at the shapes that get drawn, and not at the numbers that name the twists.
fn expect_twistable(model: Sculpture) {
  for balloon in model.plan.balloons {
    tubes = balloon.steps.map(step => model.tubes[step.bubble])
    for i in 1..tubes.size {
      ends = [tubes[i - 1].from, tubes[i - 1].to]
      expect ends.has(tubes[i].from) or ends.has(tubes[i].to)
      expect tubes[i].color == tubes[0].color
    }

    // The knot and the tie-off take 4 cm each.
    needed =
      8.0 + math.sum_of(tubes, tube => drawn_length(tube) + F64(model.plan.stock.twist_allowance))
    expect needed.is_near(F64(balloon.length_used(model.plan.stock)), 0.05 * needed)
  }

  // A bubble that moves aside for its partner bows a little, which adds to its length.
  for step in model.plan.steps() {
    expect drawn_length(model.tubes[step.bubble]).is_near(F64(step.length), 1.0)
  }

  // A twin stands clear of its original, so that both can be seen.
  for i, bubble in model.plan.bubbles {
    original = bubble.twin_of else continue
    expect (middle(model.tubes[i]) - middle(model.tubes[original])).length() > 1.8 * radius
  }

  // No bubble floats away from its twists, and none hides inside another.
  for i, tube in model.tubes {
    expect (tube.spine[0] - tube.from).length() < 2.5 * radius
    expect (tube.spine[tube.spine.size - 1] - tube.to).length() < 2.5 * radius
    expect model.tubes[..i].all(other => (middle(other) - middle(tube)).length() > 0.1)
  }
}

fn drawn_length(tube: Tube) -> F64 { curves.length_of(tube.spine) + 2.0 * tube.radius }

fn middle(tube: Tube) -> Vector { tube.spine[tube.spine.size / 2] }

test "the shapes of any creature can be twisted as its plan says" (
  changes: List<Piece>,
  stock: Stock,
  remedy: Remedy,
) {
  expect_twistable(Sculpture(Design(:red, changes: changes), stock: stock, remedy: remedy))
}

test "the busiest creature can be twisted from the shortest balloons" {
  model = Sculpture(busiest(), stock: stingiest_stock)
  expect model.tubes.size >= 39
  expect_twistable(model)
}

test "a creature in few colors, with long balloons and twins, can be twisted as its plan says" (
  seed: u64,
  stock: Stock,
  remedy: Remedy,
) {
  expect_twistable(Sculpture(drawn_design(seed), stock: stock, remedy: remedy))
}

test "whatever she chooses, the creature can be twisted as its plan says" (
  seed: u64,
  stock: Stock,
  remedy: Remedy,
) {
  expect_twistable(Sculpture(drawn_with_choices(seed), stock: stock, remedy: remedy))
}

test "at either end of its range, every style's twins stand clear of their originals" {
  style = each(Style.all)
  for length in [style.shortest, style.longest] {
    expect_twistable(Sculpture(always_doubled(Design(:red, changes: [
      Piece { style, length, color: :red },
    ]))))
  }
}
