import test_tabs { BrowserTab, css, open_tab, wait }
import ./diagram
import ./pixels { card_canvas }
import ./sculpture { Sculpture }
import ./specimens { ready_made }
import ./visitor { click_all, open_animal }

with test_tabs

test "the dog's steps and lengths add up, and a longer neck takes a second balloon" {
  tab = open_tab("/")
  expect tab.texts(css(".step h4")) == [
    "Snout 10 cm",
    "Left ear 10 cm",
    "Right ear 10 cm",
    "Neck 9 cm",
    "Front left leg 11 cm",
    "Front right leg 11 cm",
    "Body 16 cm",
    "Back left leg 11 cm",
    "Back right leg 11 cm",
    "Tail 10 cm",
  ]
  expect tab.texts(css(".step p"))[2] == "Fold it beside bubble 2, and lock it at B."
  expect tab.texts(css(".strip .bubble")).join(" ") == "10 10 10 9 11 11 16 11 11 10"
  expect tab.texts(css(".sum"))
    == ["Uses 137 of 150 cm: 109 for bubbles, 20 for twists, 4 for the knot and 4 to tie off."]

  tab.type("Neck length", "22")
  expect tab.texts(css(".supplies li")) == ["1 pink balloon"]
  expect tab.texts(css(".sum"))
    == ["Uses 150 of 150 cm: 122 for bubbles, 20 for twists, 4 for the knot and 4 to tie off."]
  for neck in ["23", "26", "27"] {
    tab.type("Neck length", neck)
    expect tab.texts(css(".supplies li")) == ["2 pink balloons"]
  }

  expect tab.texts(css(".sum")) == [
    "Uses 99 of 150 cm: 79 for bubbles, 12 for twists, 4 for the knot and 4 to tie off.",
    "Uses 64 of 150 cm: 48 for bubbles, 8 for twists, 4 for the knot and 4 to tie off.",
  ]
  expect tab.texts(css(".step-number")).join(" ") == "1 2 3 4 5 6 7 8 9 10"
}

test "the Dragon takes three orange balloons, and each balloon's length is accounted for" {
  set_time_limit(120s)
  tab = open_animal("Dragon")
  expect tab.texts(css(".supplies li"))
    == ["1 lime balloon", "3 orange balloons", "2 green balloons"]
  expect tab.texts(css(".balloon h3")) == [
    "Balloon 1: lime", "Balloon 2: orange", "Balloon 3: green", "Balloon 4: green",
    "Balloon 5: orange", "Balloon 6: orange",
  ]
  expect tab.texts(css(".strip .bubble")).join(" ")
    == "12 7 7 12 9 19 10 10 9 7 7 9 7 7 9 10 10 38 22 22 35 22 22 35"
  expect tab.texts(css(".sum")) == [
    "Uses 54 of 150 cm: 38 for bubbles, 8 for twists, 4 for the knot and 4 to tie off.",
    "Uses 19 of 150 cm: 9 for bubbles, 2 for twists, 4 for the knot and 4 to tie off.",
    "Uses 111 of 150 cm: 85 for bubbles, 18 for twists, 4 for the knot and 4 to tie off.",
    "Uses 83 of 150 cm: 67 for bubbles, 8 for twists, 4 for the knot and 4 to tie off.",
    "Uses 93 of 150 cm: 79 for bubbles, 6 for twists, 4 for the knot and 4 to tie off.",
    "Uses 93 of 150 cm: 79 for bubbles, 6 for twists, 4 for the knot and 4 to tie off.",
  ]
  expect tab.texts(css(".preparation")) == [38, 9, 85, 67, 79, 79].map(air => {
    "Inflate about {air} cm, leave the rest flat, and knot it."
  })
}

test "each of the Elephant's two balloons has enough left to tie off" {
  set_time_limit(120s)
  tab = open_animal("Elephant")
  expect tab.texts(css(".supplies li")) == ["2 blue balloons"]
  expect tab.texts(css(".sum")).map(sum => Text(sum.cut(':').0))
    == ["Uses 139 of 150 cm", "Uses 142 of 150 cm"]
  expect tab.texts(css(".balloon:nth-of-type(1) h4 span"))
    == ["Trunk", "Head", "Left ear", "Right ear", "Neck"]
}

fn cards_of(tab: BrowserTab, balloon: Int) -> List<Text> {
  parts = ["h4", "p", ".step-number"].map(it => ".balloon:nth-of-type({balloon}) .step {it}")
  tab.texts(css(parts.join(", "))).chunks(3).map(card => card.join(" | "))
}

test "each of the Dragon's steps is listed under its own balloon, in its own words" {
  set_time_limit(120s)
  tab = open_animal("Dragon")
  expect [1, 2, 3, 4, 5, 6].map(balloon => cards_of(tab, balloon).size) == [4, 1, 9, 4, 3, 3]
  expect cards_of(tab, 4) == [
    "15 | Body 9 cm | Tie the knot into J. Measure from J, and twist to make L.",
    "16 | Back left leg 10 cm | Measure from L, and twist to make M.",
    "17 | Back right leg 10 cm | Fold it beside bubble 16, and lock it at L.",
    "18 | Tail 38 cm | Measure from L, and twist to make N. Tie off, and trim what's left.",
  ]
  expect cards_of(tab, 6) == [
    "22 | Right wing arm 22 cm | Tie the knot into F. Measure from F, and twist to make Q.",
    "23 | Right wing top 22 cm | Measure from Q, and twist to make R.",
    "24 | Right wing edge 35 cm | Bring it from R, and lock it at F. Tie off, and trim what's left.",
  ]

  // Without twins, it has a balloon whose knot starts out loose.
  tab.click("Add a balloon")
  expect cards_of(tab, 5)[0] == "9 | Spike 7 cm | The knot is I. Bring it from I, and lock it at H."
}

fn expect_own_pictures(tab: BrowserTab, model: Sculpture) {
  wait(1s)
  for instruction in guide.instructions_for(model.plan) {
    card = card_canvas(instruction.number)
    expect card.expect_bubbles(tab, diagram.of_step(model, instruction, card.frame)) == 1
  }
}

test "each of the Dragon's cards has the picture of its own step, and follows a change of plan" {
  set_time_limit(120s)
  tab = open_animal("Dragon")
  expect_own_pictures(tab, Sculpture(ready_made("Dragon")))
  tab.click("Add a balloon")
  expect_own_pictures(tab, Sculpture(ready_made("Dragon"), remedy: :add_a_balloon))
}

test "a plump body that's too long for one balloon says what it needs, on paper too" {
  set_time_limit(120s)
  tab = open_tab("/")
  click_all(tab, ["Body", "Plump"])
  tab.type("Body length", "32")
  tab.type("Balloon length", "110")
  expect tab.texts(css(".supplies li")) == ["3 pink balloons"] and tab.count(css(".split")) == 0
  expect tab.texts(css(".sum"))
    .has("Uses 110 of 110 cm: 96 for bubbles, 6 for twists, 4 for the knot and 4 to tie off.")

  tab.type("Balloon length", "109")
  notice = "The 3 bubbles of the body (back, flank, flank) are too long for one balloon, "
    + "so they're split. Together they need a balloon of 110 cm."
  expect tab.texts(css(".split")) == [notice]
  tab.set_printing(true)
  expect tab.is_visible(notice)
}

test "two bundles that are too long have a notice each, from nose to tail" {
  set_time_limit(120s)
  tab = open_tab("/")
  click_all(tab, ["Body", "Plump", "Neck"])
  tab.click(css("summary"))
  tab.click("Neck: Always")
  tab.type("Neck length", "45")
  tab.type("Body length", "32")
  neck = "The neck and its twin are too long for one balloon, so they're split. "
    + "Together they need a balloon of 102 cm."
  body = "The 3 bubbles of the body (back, flank, flank) are too long for one balloon, "
    + "so they're split. Together they need a balloon of 110 cm."

  tab.type("Balloon length", "101")
  expect tab.texts(css(".split")) == [neck, body]
  tab.type("Balloon length", "102")
  expect tab.texts(css(".split")) == [body]
}

fn headings(tab: BrowserTab) -> List<Text> { tab.texts(css(".sum")).map(it => Text(it.cut(':').0)) }

test "with offcuts, the Dragon's horn leaves enough for a wing, on paper too" {
  set_time_limit(120s)
  tab = open_animal("Dragon")
  tab.click("Use offcuts")
  expect tab.texts(css(".tally, .verdict"))
    == ["6 balloons · 24 bubbles", "Doubling 3 bubbles saves no new balloons."]
  for is_printing in [false, true] {
    tab.set_printing(is_printing)
    expect tab.texts(css(".supplies li"))
      == ["1 lime balloon", "2 orange balloons", "2 green balloons", "1 offcut"]
    expect cards_of(tab, 2) == [
      "5 | Horn 9 cm | Tie the knot into C. Measure from C, and twist to make E. "
        + "Tie off, and keep what's left for balloon 5.",
    ]
    expect tab.texts(css(".preparation"))[4..] == [
      "Take the 131 cm offcut of balloon 2. Inflate about 79 cm, leave the rest flat, and knot it.",
      "Inflate about 79 cm, leave the rest flat, and knot it.",
    ]
    expect headings(tab)[4..] == ["Uses 93 of 131 cm", "Uses 93 of 150 cm"]
    expect cards_of(tab, 5)[2].ends_with("Tie off, and trim what's left.")
    expect tab.is_visible("1 offcut") and tab.is_visible(tab.texts(css(".preparation"))[4])
  }
}

test "an offcut can fit exactly, and one that's a centimeter short isn't used or listed" {
  set_time_limit(120s)
  tab = open_animal("Dragon")
  tab.click("Use offcuts")
  tab.type("Balloon length", "112")
  expect headings(tab)[4] == "Uses 93 of 93 cm"
  expect tab.texts(css(".preparation"))[4].starts_with("Take the 93 cm offcut of balloon 2. ")
  tab.type("Balloon length", "111")
  expect tab.texts(css(".supplies li"))
    == ["1 lime balloon", "3 orange balloons", "2 green balloons"]
  expect not tab.has_text(css(".balloons"), "offcut") and not tab.has_text(css(".balloons"), "keep")
}

test "the Dragon that's green all over takes three balloons and two offcuts" {
  set_time_limit(120s)
  tab = open_animal("Dragon")
  click_all(tab, ["Use offcuts", "Body", "Make it green all over"])
  expect tab.texts(css(".supplies li")) == ["3 green balloons", "2 offcuts"]
  expect headings(tab)[3..5] == ["Uses 28 of 37 cm", "Uses 83 of 96 cm"]
}

test "an animal that uses no offcut has the same instructions either way" {
  set_time_limit(120s)
  tab = open_animal(each("Dog", "Giraffe", "Bunny"))
  before = tab.texts(css(".supplies, .balloon"))
  tab.click("Use offcuts")
  expect tab.is_checked("Use offcuts") and tab.texts(css(".supplies, .balloon")) == before
}

test "unchecking Use offcuts brings back the instructions as they were" {
  set_time_limit(120s)
  tab = open_animal("Dragon")
  before = tab.texts(css(".supplies, .balloon"))
  tab.click("Use offcuts")
  expect tab.texts(css(".supplies, .balloon")) != before
  tab.click("Use offcuts")
  expect tab.texts(css(".supplies, .balloon")) == before
}
