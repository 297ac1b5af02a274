test "a swapped part keeps its proportion, within its own range" {
  long_legs = Design(:red).with_length(:legs, 22)
  expect long_legs.with_style(:paws).piece(:legs).length == 20
  expect long_legs.with_style(:flippers).piece(:legs).length == 32
  expect long_legs.with_style(:no_legs).with_style(:stilts).piece(:legs).length == 20
}

test "coloring the body leaves the other parts, but new wings match it" {
  design = Design(:red).with_color(:body, :blue)
  expect design.piece(:legs).color == :red
  expect design.with_style(:loop_wings).piece(:wings).color == :blue
}

test "coloring a part changes no other that can be seen, and no style or length" (
  changes: List<Piece>,
  chosen: Part,
  color: Color,
) {
  before = Design(:red, changes: changes)
  after = before.with_color(chosen, color)
  for part in Part.all {
    (was, now) = (before.piece(part), after.piece(part))
    expect now.style == was.style and now.length == was.length
    if part == chosen {
      expect now.color == color
    } else if chosen != :body or not was.style.is_absent() {
      expect now.color == was.color
    }
  }
}
