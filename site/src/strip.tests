import test_tabs { css, open_tab, wait }
import ./visitor { open_animal }

with test_tabs

test "a balloon's strip is to scale" {
  tab = open_tab("/")
  pixels_per_cm = tab.bounding_box(css(".strip")).width / 150.0
  body = tab.bounding_boxes(css(".strip .bubble"))[6]
  tie_off = tab.bounding_box(css(".strip .tie-off"))
  spare = tab.bounding_box(css(".strip .spare"))
  expect (body.width / pixels_per_cm).is_near(16.0, 0.1)
  expect (tie_off.width / pixels_per_cm).is_near(4.0, 0.1)
  expect (spare.width / pixels_per_cm).is_near(13.0, 0.1)

  // From the body to the tie-off there are four bubbles, of 48 cm in all, and four twists.
  expect ((tie_off.x - body.x) / pixels_per_cm).is_near(56.0, 0.1)
  expect ((spare.x - body.x) / pixels_per_cm).is_near(60.0, 0.1)
}

test "a strip stays to scale when the balloon's length and the twist allowance change" {
  set_time_limit(120s)
  tab = open_tab("/")
  tab.type("Balloon length", "160")
  tab.type("Each twist takes", "4")

  // The dog now takes 4 + 109 + 40 + 4 cm, which leaves 3.
  pixels_per_cm = tab.bounding_box(css(".strip")).width / 160.0
  expect (tab.bounding_boxes(css(".strip .bubble"))[6].width / pixels_per_cm).is_near(16.0, 0.1)
  expect (tab.bounding_boxes(css(".strip .twist"))[6].width / pixels_per_cm).is_near(4.0, 0.1)
  expect (tab.bounding_box(css(".strip .tie-off")).width / pixels_per_cm).is_near(4.0, 0.1)
  expect (tab.bounding_box(css(".strip .spare")).width / pixels_per_cm).is_near(3.0, 0.1)
}

test "an offcut's strip is at a new balloon's scale, and ends at its own length" {
  set_time_limit(120s)
  tab = open_animal("Dragon")
  tab.click("Use offcuts")
  tab.click("Enlarge step 19")
  wait(1s)
  for place in [".balloon:nth-of-type(5)", "dialog"] {
    (strip, spare) =
      (tab.bounding_box(css("{place} .strip")), tab.bounding_box(css("{place} .spare")))
    pixels_per_cm = strip.width / 150.0
    expect ((spare.x - strip.x) / pixels_per_cm).is_near(93.0, 0.1)
    expect ((spare.x + spare.width - strip.x) / pixels_per_cm).is_near(131.0, 0.1)
  }
}
