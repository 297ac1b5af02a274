import ./design { usual }
import ./specimens { plan_of, plan_with, ready_made }

test "the verdict counts the doubled bubbles, and the balloons that they save" {
  // The Dragon's doubled head saves a lime balloon, and its doubled spikes a green one.
  dragon = ready_made("Dragon")
  with_twins = plan_of(dragon)
  without = plan_of(dragon, remedy: :add_a_balloon)
  expect (with_twins.balloons.size, without.balloons.size) == (6, 8)
  expect doubling_verdict(with_twins, without, :double_a_bubble, uses_offcuts: false)
    == "Doubling 3 bubbles saves 2 balloons."
  expect doubling_verdict(with_twins, without, :add_a_balloon, uses_offcuts: false)
    == "Doubling 3 bubbles would save 2 balloons."
}

test "the verdict on doubling leaves out her own twins" {
  dragon = ready_made("Dragon").with_twin_choice(:body, "spike", :always)
  with_twins = plan_of(dragon)
  without = plan_of(dragon, remedy: :add_a_balloon)
  expect doubling_verdict(with_twins, without, :add_a_balloon, uses_offcuts: false)
    == "Doubling the head would save 1 balloon."
}

test "the verdict on her choices says what they add or save" {
  dog = plan_with([])
  horned = plan_with([usual(:unicorn_horn, :blue)])
  winged = plan_with([usual(:unicorn_horn, :blue), usual(:loop_wings, :lime)])
  expect choices_verdict(horned, dog, uses_offcuts: false) == "Your choices add 1 balloon."
  expect choices_verdict(dog, winged, uses_offcuts: false) == "Your choices save 2 balloons."
  expect choices_verdict(dog, winged, uses_offcuts: true) == "Your choices save 2 new balloons."
  expect choices_verdict(dog, dog, uses_offcuts: false)
    == "Your choices make no difference to the number of balloons."
}
