import test_tabs { css, open_tab }
import ./visitor { heading, open_animal, tally }

with test_tabs

test "the README's example runs as it's shown" {
  set_time_limit(120s)
  tab = open_animal("Dragon")
  expect tally(tab) == "6 balloons · 24 bubbles" and heading(tab) == "How to twist the Dragon"
  expect tab.texts(css(".supplies li"))
    == ["1 lime balloon", "3 orange balloons", "2 green balloons"]
  expect tab.texts(css(".balloon:nth-of-type(1) :is(h3, .preparation, h4, .step p)")) == [
    "Balloon 1: lime",
    "Inflate about 38 cm, leave the rest flat, and knot it.",
    "Upper jaw 12 cm",
    "The knot is A. Measure from A, and twist to make B.",
    "Head 7 cm",
    "Measure from B, and twist to make C.",
    "Head, doubled 7 cm",
    "Fold it beside bubble 2, and lock it at B.",
    "Lower jaw 12 cm",
    "Measure from B, and twist to make D. Tie off, and trim what's left.",
  ]
  tab.click("Add a balloon")
  expect tally(tab) == "8 balloons · 21 bubbles"
}

test "random clicking and typing never breaks the page" {
  set_time_limit(5m)
  open_tab("/").run_random_steps(40)
}
