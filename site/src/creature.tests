import ./design { usual }
import ./vector { up }

test "a pair of legs shares both its twists, and lies side by side" {
  legs = usual(:classic_legs, :red)
  var creature = Creature()
  foot = creature.bundle([cut(legs, "left"), cut(legs, "right")], head, up * -1.0)
  expect creature.bubbles.map(bubble => (bubble.from, bubble.to)) == [(head, foot), (head, foot)]
  expect creature.distance(head, foot).is_near(11.0, 0.001)

  knees = creature.lines.map(line => curves.point_along(line, 5.5))
  expect (knees[0].z - knees[1].z).is_near(2.0 * radius, 0.2)
}
