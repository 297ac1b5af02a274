import ./design { usual }
import ./specimens { plan_of, plan_with, ready_made }

test "the verdict counts the doubled bubbles, and the balloons that they save" {
  // The Dragon's doubled head saves a lime balloon, and its doubled spikes a green one.
  dragon = ready_made("Dragon")
  doubling = plan_of(dragon)
  plain = plan_of(dragon, remedy: :add_a_balloon)
  expect (doubling.balloons.size, plain.balloons.size) == (6, 8)
  expect doubling_verdict(doubling, plain, :double_a_bubble, false)
    == "Doubling 3 bubbles saves 2 balloons."
  expect doubling_verdict(doubling, plain, :add_a_balloon, false)
    == "Doubling 3 bubbles would save 2 balloons."
}

test "the verdict on doubling leaves out her own twins" {
  dragon = ready_made("Dragon").with_twins(:body, "spike", :always)
  doubling = plan_of(dragon)
  plain = plan_of(dragon, remedy: :add_a_balloon)
  expect doubling_verdict(doubling, plain, :add_a_balloon, false)
    == "Doubling the head would save 1 balloon."
}

test "the verdict on her choices says what they add or save" {
  dog = plan_with([])
  horned = plan_with([usual(:unicorn_horn, :blue)])
  winged = plan_with([usual(:unicorn_horn, :blue), usual(:loop_wings, :lime)])
  expect choices_verdict(horned, dog, false) == "Your choices add 1 balloon."
  expect choices_verdict(dog, winged, false) == "Your choices save 2 balloons."
  expect choices_verdict(dog, winged, true) == "Your choices save 2 new balloons."
  expect choices_verdict(dog, dog, false)
    == "Your choices make no difference to the number of balloons."
}
