import ./specimens { dog_code, drawn_design, drawn_with_choices }

expect code_for(Design(:pink)) == dog_code

test "a design reads back from its code" (changes: List<Piece>, color: Color) {
  // Generated twin choices name sets that no style has. Real ones are tried below.
  design = Design(color, changes: changes.map(piece => Piece { ..piece, twin_choices: Map() }))
  expect from_code(code_for(design)) == design
}

test "a damaged code is refused" {
  expect from_code("") is none
  expect from_code(dog_code.replace("snout-10", "snout-23")) is none
  expect from_code(dog_code.replace("snout-10", "slim_body-10")) is none
  expect from_code(dog_code.replace("-pink.perky_tail-10-pink", "-pink")) is none
  expect from_code(dog_code.replace("16-pink", "16-mauve")) is none
}

test "a design with choices reads back from its code, and without them has its plain code" (
  seed: u64,
) {
  design = drawn_with_choices(seed)
  expect from_code(code_for(design)) == design
  expect design.without_choices() == drawn_design(seed)
}

test "a code doesn't depend on the order of her choices, and Auto leaves no trace" {
  dog = Design(:red).with_style(:pompom_tail)
  one = dog.with_twin_choice(:tail, "tail", :never).with_twin_choice(:tail, "pom-pom", :always)
  other = dog.with_twin_choice(:tail, "pom-pom", :always).with_twin_choice(:tail, "tail", :never)
  expect one == other and code_for(one) == code_for(other)
  expect code_for(one.with_own_balloon(:tail, true))
    == "{code_for(dog)}-always_pom_pom-never_tail-own_balloon"
  expect one.with_twin_choice(:tail, "tail", :auto).with_twin_choice(:tail, "pom-pom", :auto) == dog
}

test "a code whose choices don't suit its styles is refused" {
  doubled = "{dog_code}-always_tail"
  expect from_code(doubled) == Design(:pink).with_twin_choice(:tail, "tail", :always)
  expect from_code(doubled.replace("perky_tail-10", "fan_tail-28")) is none
  expect from_code(doubled.replace("perky_tail-10", "no_tail-0")) is none
  expect from_code(dog_code.replace("legs-11-pink", "legs-11-pink-never_front_leg")) is none
  for ending in [
    "", "always_neck", "auto_tail", "always_tail-never_tail", "own_balloon-own_balloon",
  ] {
    expect from_code("{dog_code}-{ending}") is none
  }
}
