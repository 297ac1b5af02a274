import ./specimens { ready_made }

fn choosy_dragon() -> Design {
  ready_made("Dragon")
    .with_twin_choice(:body, "body", :always)
    .with_twin_choice(:body, "spike", :never)
    .with_own_balloon(:body, true)
}

test "a new style begins at Auto and keeps Own balloon, and the old one comes back whole" {
  slim = Fitting(choosy_dragon()).with_style(:slim_body)
  expect slim.design.twin_choice(:body, "body") == :auto
    and slim.design.piece(:body).has_own_balloon
  expect slim.with_style(:spiky_body).design == choosy_dragon()
  expect Fitting(choosy_dragon()).with_style(:spiky_body).design == choosy_dragon()
}

test "a remembered choice is one to clear, and clearing it keeps the remembered length" {
  dog = Design(:red).with_length(:tail, 31)
  away = Fitting(dog.with_twin_choice(:tail, "tail", :always)).with_style(:no_tail)
  expect away.has_choices() and not away.design.has_choices()
  expect not away.without_choices().has_choices()
  expect away.without_choices().with_style(:perky_tail).design == dog
}

test "a choice that has come back, and been put to Auto, leaves nothing to clear" {
  dog = Design(:red).with_twin_choice(:tail, "tail", :always)
  back = Fitting(dog).with_style(:fan_tail).with_style(:perky_tail)
  expect not back.altered_to(back.design.with_twin_choice(:tail, "tail", :auto)).has_choices()
}
