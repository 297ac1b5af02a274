import ./specimens { dog_code, drawn_design, drawn_with_choices }

expect Design(:pink).code() == dog_code

test "a design reads back from its code" (changes: List<Piece>, color: Color) {
  design = Design(color, changes: changes)
  expect from_code(design.code()) == design
}

test "a damaged code is refused" {
  expect from_code("") is none
  expect from_code(dog_code.replace("snout-10", "snout-23")) is none
  expect from_code(dog_code.replace("snout-10", "slim_body-10")) is none
  expect from_code(dog_code.replace("-pink.perky_tail-10-pink", "-pink")) is none
  expect from_code(dog_code.replace("16-pink", "16-mauve")) is none
}

test "a swapped part keeps its proportion, within its own range" {
  long_legs = Design(:red).with_length(:legs, 22)
  expect long_legs.with_style(:paws).piece(:legs).length == 20
  expect long_legs.with_style(:flippers).piece(:legs).length == 32
  expect long_legs.with_style(:no_legs).with_style(:stilts).piece(:legs).length == 20
}

test "coloring the body leaves the other parts, but new wings match it" {
  design = Design(:red).with_color(:body, :blue)
  expect design.piece(:legs).color == :red
  expect design.with_style(:loop_wings).piece(:wings).color == :blue
}

test "coloring a part changes no other that can be seen, and no style or length" (
  changes: List<Piece>,
  chosen: Part,
  color: Color,
) {
  before = Design(:red, changes: changes)
  after = before.with_color(chosen, color)
  for part in Part.all {
    (was, now) = (before.piece(part), after.piece(part))
    expect now.style == was.style and now.length == was.length
    if part == chosen {
      expect now.color == color
    } else if chosen != :body or not was.style.is_absent() {
      expect now.color == was.color
    }
  }
}

test "a design with choices reads back from its code, and without them has its plain code" (
  seed: u64,
) {
  design = drawn_with_choices(seed)
  expect from_code(design.code()) == design
  expect design.without_choices() == drawn_design(seed)
}

test "a code doesn't depend on the order of her choices, and Auto leaves no trace" {
  dog = Design(:red).with_style(:pompom_tail)
  one = dog.with_twin_choice(:tail, "tail", :never).with_twin_choice(:tail, "pom-pom", :always)
  other = dog.with_twin_choice(:tail, "pom-pom", :always).with_twin_choice(:tail, "tail", :never)
  expect one == other and one.code() == other.code()
  expect one.with_own_balloon(:tail, true).code()
    == "{dog.code()}-always_pom_pom-never_tail-own_balloon"
  expect one.with_twin_choice(:tail, "tail", :auto).with_twin_choice(:tail, "pom-pom", :auto) == dog
}

test "a code whose choices don't suit its styles is refused" {
  doubled = "{dog_code}-always_tail"
  expect from_code(doubled) == Design(:pink).with_twin_choice(:tail, "tail", :always)
  expect from_code(doubled.replace("perky_tail-10", "fan_tail-28")) is none
  expect from_code(doubled.replace("perky_tail-10", "no_tail-0")) is none
  expect from_code(dog_code.replace("legs-11-pink", "legs-11-pink-never_front_leg")) is none
  for ending in [
    "", "always_neck", "auto_tail", "always_tail-never_tail", "own_balloon-own_balloon",
  ] {
    expect from_code("{dog_code}-{ending}") is none
  }
}
