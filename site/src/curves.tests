import ./vector { back, up }

fn is_at(point: Vector, x: F64, y: F64) -> Bool { (point - Vector { x, y }).length() < 0.05 }

test "each kind of line is as long as it's asked to be" {
  expect length_of(winding(Vector {}, up, 30.0, t => 2.0 * t)).is_near(30.0, 0.05)
  expect length_of(arch(Vector {}, back * 10.0, up, 17.0)).is_near(17.0, 0.05)
  expect length_of(petal(Vector {}, up, back, 0.4, 24.0)).is_near(24.0, 0.05)
  expect length_of(bean(Vector {}, up, back, 7.0)).is_near(7.0, 0.05)
}

test "half a turn to the left ends a diameter away" {
  line = winding(Vector {}, up, 5.0 * pi, t => pi * t)
  expect is_at(line[segments], -10.0, 0.0)
}

test "a portion is measured along the line" {
  corner = [Vector {}, back * 3.0, back * 3.0 + up * 4.0]
  middle = portion(corner, 1.0, 5.0)
  expect is_at(middle[0], 1.0, 0.0) and is_at(middle[middle.size - 1], 3.0, 2.0)
}
