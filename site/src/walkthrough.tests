import test_tabs { BrowserTab, css, open_tab }

with test_tabs

fn page_of(tab: BrowserTab) -> List<Text> {
  tab.texts(css("dialog .whereabouts, dialog h2, dialog .wording"))
}

test "twisting along goes from the first knot to the finished dog" {
  set_time_limit(120s)
  tab = open_tab("/")
  tab.click("Twist along")
  tab.press("left")
  expect page_of(tab) == [
    "Step 1 of 10 · Balloon 1 of 1, pink",
    "Snout: 10 cm",
    "Inflate about 109 cm, leave the rest flat, and knot it. The knot is A. Measure from A, and twist to make B.",
  ]

  for _ in 0..6 { tab.click("Next") }
  expect page_of(tab)[1] == "Body: 16 cm"
  expect tab.texts(css("dialog .featured")) == ["16"]

  for _ in 0..6 { tab.press("right") }
  expect page_of(tab)[1] == "Ta-da! One Dog."
  tab.click("Back")
  expect page_of(tab)[1] == "Tail: 10 cm"
  tab.click("Next")
  tab.click("Done")
  expect tab.count(css("dialog")) == 0
}

test "a card opens its own step, which survives a change of plan in another tab" {
  tab = open_tab("/")
  tab.click("Enlarge step 10")
  expect page_of(tab)[0] == "Step 10 of 10 · Balloon 1 of 1, pink"
  tab.store(:local, "settings", `{"balloon_length":90}`)
  expect page_of(tab)[0] == "Step 10 of 10 · Balloon 2 of 2, pink"
  tab.press("escape")
  expect tab.count(css("dialog")) == 0
}
