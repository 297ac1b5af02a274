test "a creature is named after its parts, unless it has been given a name" {
  dog = Design(:red)
  expect name_of(dog.with_length(:neck, 30)) == "Dog"
  expect name_of(dog.with_style(:butterfly_wings)) == "Flutterpup"
  expect name_of(dog.with_style(:trunk).with_style(:stilts)) == "Lanky Perkiphant"
  expect name_of(dog.with_style(:no_ears)) == "Bubblepup"
  expect name_of(dog.named(" Rex ")) == "Rex"
  expect name_of(dog.named("  ")) == "Dog"
}

test "each ready-made animal goes by its own name" {
  for it in animals { expect name_of(it.design) == it.name }
}

test "a surprise has one or two colors" (seed: u64) {
  design = surprise(seed)
  expect Set.of(Part.all.map(part => design.piece(part).color)).size <= 2
}

test "ready-made animals and surprises have no choices" (seed: u64) {
  expect not surprise(seed).has_choices() and not animals.any(it => it.design.has_choices())
}
