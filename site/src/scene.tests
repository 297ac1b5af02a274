import ./design { Piece }
import ./network { Remedy, Stock, Twist }
import ./specimens { Degrees }
import ./stage

test "from any side, the portrait's bubbles are whole, and meet where the plan joins them" (
  changes: List<Piece>,
  stock: Stock,
  remedy: Remedy,
  degrees: Degrees,
) {
  model = Sculpture(Design(:red, changes: changes), stock: stock, remedy: remedy)
  var places = Map<Twist, Point>()
  for sausage in portrait(model, stage.frame, F64(degrees) * math.pi / 180.0).sausages {
    bubble = model.plan.bubbles[sausage.bubble]
    expect places.get_or_insert(bubble.from, sausage.from) == sausage.from
    expect places.get_or_insert(bubble.to, sausage.to) == sausage.to

    reach = 2.5 * creature.radius * sausage.radius / model.tubes[sausage.bubble].radius
    expect (sausage.spine[0] - sausage.from).length() < reach
    expect (sausage.spine[sausage.spine.size - 1] - sausage.to).length() < reach
    for center in sausage.spine {
      expect sausage.radius < center.x < stage.frame.width - sausage.radius
      expect sausage.radius < center.y < stage.frame.height - sausage.radius
    }
  }
}
