import test_tabs { BrowserTab, css, open_tab }

with test_tabs

// The Dragon has several balloons of a color, twins, and a balloon whose knot starts out loose.
fn open_dragon() -> BrowserTab {
  tab = open_tab("/")
  tab.click("Open the Dragon")
  tab
}

test "the Dragon takes three orange balloons, and each balloon's length is accounted for" {
  set_time_limit(120s)
  tab = open_dragon()
  expect tab.texts(css(".supplies li"))
    == ["1 lime balloon", "3 orange balloons", "2 green balloons"]
  expect tab.texts(css(".balloon h3")) == [
    "Balloon 1: lime", "Balloon 2: orange", "Balloon 3: green", "Balloon 4: green",
    "Balloon 5: orange", "Balloon 6: orange",
  ]
  expect tab.texts(css(".strip .bubble")).join(" ")
    == "12 7 7 12 9 19 10 10 9 7 7 9 7 9 10 10 38 22 22 35 22 22 35"
  expect tab.texts(css(".sum")) == [
    "Uses 50 of 150 cm: 38 for bubbles, 8 for twists and 4 for the knot.",
    "Uses 15 of 150 cm: 9 for bubbles, 2 for twists and 4 for the knot.",
    "Uses 89 of 150 cm: 71 for bubbles, 14 for twists and 4 for the knot.",
    "Uses 88 of 150 cm: 74 for bubbles, 10 for twists and 4 for the knot.",
    "Uses 89 of 150 cm: 79 for bubbles, 6 for twists and 4 for the knot.",
    "Uses 89 of 150 cm: 79 for bubbles, 6 for twists and 4 for the knot.",
  ]
  expect tab.texts(css(".preparation")) == [38, 9, 71, 74, 79, 79].map(air => {
    "Inflate about {air} cm, leave the rest flat, and knot it."
  })
}
