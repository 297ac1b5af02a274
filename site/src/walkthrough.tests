import random
import test_tabs { BoundingBox, BrowserTab, TestColor, css, open_tab, wait }
import ./camera { Point }
import ./guide
import ./links { code_for }
import ./pixels { Canvas }
import ./sculpture { Sculpture }
import ./specimens { drawn_with_choices, ready_made }
import ./visitor { click_all, open_animal }

with test_tabs

fn page_of(tab: BrowserTab) -> List<Text> {
  tab.texts(css("dialog .whereabouts, dialog h2, dialog .wording"))
}

test "twisting along goes from the first knot to the finished dog" {
  set_time_limit(120s)
  tab = open_tab("/")
  tab.click("Twist along")
  tab.press("left")
  expect page_of(tab) == [
    "Step 1 of 10 · Balloon 1 of 1, pink",
    "Snout: 10 cm",
    "Inflate about 109 cm, leave the rest flat, and knot it. The knot is A. Measure from A, and twist to make B.",
  ]

  for _ in 0..6 { tab.click("Next") }
  expect page_of(tab)[1] == "Body: 16 cm"
  expect tab.texts(css("dialog .featured")) == ["16"]

  for _ in 0..6 { tab.press("right") }
  expect page_of(tab)[1] == "Ta-da! One Dog."
  tab.click("Back")
  expect page_of(tab)[1] == "Tail: 10 cm"
  tab.click("Next")
  tab.click("Done")
  expect tab.count(css("dialog")) == 0
}

test "a card opens its own step, which survives a change of plan in another tab" {
  tab = open_tab("/")
  tab.click("Enlarge step 10")
  expect page_of(tab)[0] == "Step 10 of 10 · Balloon 1 of 1, pink"
  tab.store(:local, "settings", `{"balloon_length":90}`)
  expect page_of(tab)[0] == "Step 10 of 10 · Balloon 2 of 2, pink"
  tab.press("escape")
  expect tab.count(css("dialog")) == 0
}

test "twisting along with the Dragon gives every card's words, and says when to take a balloon" {
  set_time_limit(120s)
  tab = open_animal("Dragon")
  (titles, words) = (tab.texts(css(".step h4")), tab.texts(css(".step p")))
  tab.click("Twist along")

  var step = 0
  for i, (color, steps, air) in [
    ("lime", 4, 38), ("orange", 1, 9), ("green", 9, 85), ("green", 4, 67), ("orange", 3, 79),
    ("orange", 3, 79),
  ] {
    for j in 0..steps {
      [whereabouts, title, wording] = page_of(tab) else panic("no step is showing")
      expect whereabouts == "Step {step + 1} of 24 · Balloon {i + 1} of 6, {color}"
      expect title.replace(":", "") == titles[step]
      inflate = if j == 0 {
        "Inflate about {air} cm, leave the rest flat, and knot it. "
      } else {
        ""
      }

      expect wording == "{inflate}{words[step]}"
      expect tab.count(css("dialog .strip .bubble")) == steps
      expect tab.count(css("dialog .strip .featured:nth-child({2 * j + 2})")) == 1
      tab.press("right")
      step += 1
    }
  }

  expect page_of(tab)[..2] == ["All 24 bubbles are made", "Ta-da! One Dragon."]
}

test "twisting along says to keep the horn's offcut, and to take it for the wing" {
  set_time_limit(120s)
  tab = open_tab("/")
  click_all(tab, ["Open the Dragon", "Use offcuts", "Enlarge step 5"])
  expect page_of(tab)[2]
    == "Inflate about 9 cm, leave the rest flat, and knot it. Tie the knot into C. "
      + "Measure from C, and twist to make E. Tie off, and keep what's left for balloon 5."
  tab.press("escape")
  tab.click("Enlarge step 19")
  expect page_of(tab) == [
    "Step 19 of 24 · Balloon 5 of 6, orange",
    "Left wing arm: 22 cm",
    "Take the 131 cm offcut of balloon 2. Inflate about 79 cm, leave the rest flat, and knot it. "
      + "Tie the knot into F. Measure from F, and twist to make O.",
  ]
}

test "Next stays where it is for a step that both takes an offcut and keeps one" {
  set_time_limit(120s)
  (width, height) = each((1280, 720), (320, 640))
  tab = open_tab("/")
  tab.resize(width, height)
  click_all(tab, ["Open the Reindeer", "Add a balloon", "Use offcuts", "Enlarge step 5"])

  wait(1s)
  before = tab.bounding_box("Next")
  tab.press("right")
  expect page_of(tab)[2].starts_with("Take the") and page_of(tab)[2].ends_with("for balloon 4.")
  expect tab.bounding_box("Next").y.is_near(before.y, 1.0)
}

fn is_inside(inner: BoundingBox, outer: BoundingBox) -> Bool {
  outer.x <= inner.x
    and inner.x + inner.width <= outer.x + outer.width
    and outer.y <= inner.y
    and inner.y + inner.height <= outer.y + outer.height
}

// Goes from the first step to the last page, and expects each to show whole, with Next in one
// place.
fn expect_pages_to_fit(tab: BrowserTab, width: Int, height: Int) {
  steps = tab.count(css(".step"))
  tab.resize(width, height)
  tab.set_reduced_motion(true)
  tab.click("Twist along")
  wait(1s)
  next = tab.bounding_box("Next")
  for page in 0..=steps {
    sheet = tab.bounding_box(css("dialog"))
    expect is_inside(sheet, BoundingBox { x: 0.0, y: 0.0, width: F64(width), height: F64(height) })
    expect not tab.overflows_horizontally(css("dialog, dialog h2, dialog p"))

    // The last page has no strip.
    pieces = tab.bounding_boxes(css("dialog :is(p, h2, canvas, .strip, button, progress)"))
    expect pieces.size == if page < steps { 9 } else { 8 }
    for i, piece in pieces {
      expect is_inside(piece, sheet) and not pieces[..i].any(other => other.overlaps(piece))
    }

    picture = tab.bounding_box(css("dialog canvas"))
    expect picture.width >= 270.0
    expect picture.height.is_near(picture.width * frame.height / frame.width, 1.0)
    expect tab.bounding_box(css("dialog .primary")) == next
    tab.click(css("dialog .primary"))
  }

  expect tab.count(css("dialog")) == 0
}

test "on a phone on its side, each of the Dragon's steps shows whole, and Next stays put" {
  set_time_limit(120s)
  (width, height) = each((844, 390), (844, 340), (667, 375))
  tab = open_animal("Dragon")
  if each(false, true) { tab.click("Use offcuts") }
  expect_pages_to_fit(tab, width, height)
}

test "so does any creature, by any name, on any phone that's on its side" {
  set_time_limit(120s)
  seed = u64(each(0..6))
  var rng = random.new(seed)
  tab = open_tab("/?animal={code_for(drawn_with_choices(seed))}&name={"W".repeat(40)}")
  tab.click("Use offcuts")

  // The first has the least room.
  if seed == 0 { return expect_pages_to_fit(tab, 667, 340) }
  expect_pages_to_fit(tab, 667 + rng.below(300), 340 + rng.below(101))
}

test "on a phone on its side, a toast covers only the progress bar" {
  set_time_limit(120s)
  tab = open_tab("/")
  tab.resize(667, 340)
  click_all(tab, ["Keep it", "Twist along"])
  wait(1s)
  toast = tab.bounding_box(css(".toast"))
  pieces = tab.bounding_boxes(css("dialog .page > *, dialog footer button"))
  expect pieces.size == 7 and not pieces.any(piece => piece.overlaps(toast))
}

const screen = Canvas { selector: "dialog canvas", frame }

fn is_ink(pixel: TestColor) -> Bool { pixel.a == 255 and pixel.r < 90 and pixel.b < 110 }

fn is_amber(pixel: TestColor) -> Bool { pixel.r > 240 and pixel.g > 180 and pixel.b < 80 }

fn is_white(pixel: TestColor) -> Bool { pixel.r > 230 and pixel.g > 230 and pixel.b > 230 }

test "a large step grows to its full length, and shows its length, its letters and its padlock" {
  set_time_limit(120s)
  tab = open_animal("Dragon")
  tab.click("Enlarge step 24")
  wait(1s)
  model = Sculpture(ready_made("Dragon"))
  picture = diagram.of_step(model, guide.instructions_for(model.plan)[23], frame)
  spine = picture.sausages[picture.sausages.size - 1].spine
  for point in [spine[1], spine[spine.size - 2]] { expect screen.color_at(tab, point) == :orange }

  // A line across a label's middle meets both its text and its pill.
  [length, start, lock] = picture.labels else panic("a label is missing")
  across = List.filled_by(15, i => Point { x: F64(i - 7) * 0.07 * lock.size })
  for label in [length, start] {
    pixels = screen.pixels(tab, across.map(offset => label.at + offset))
    expect pixels.any(is_ink) and pixels.any(is_white)
  }

  letter = lock.at + Point { x: 0.55 * lock.size }
  pixels = screen.pixels(tab, across.map(offset => letter + offset))
  expect pixels.any(is_ink) and pixels.any(is_amber)
  padlock = lock.at + Point { x: -0.5 * lock.size, y: 0.2 * lock.size }
  expect is_ink(screen.pixels(tab, [padlock])[0])

  tab.click("Next")
  expect screen.expect_bubbles(tab, scene.portrait(model, frame, camera.usual_turn)) >= 14
}

test "printing from the Dragon's fifth step gives the whole plan, and leaves her at that step" {
  set_time_limit(120s)
  tab = open_tab("/")
  click_all(tab, ["Open the Dragon", "Enlarge step 5"])
  tab.set_printing(true)
  expect tab.is_visible(css("#portrait")) and tab.texts(css(".step h4")).size == 24
  expect not tab.is_visible(css("dialog")) and page_of(tab).is_empty()

  tab.set_printing(false)
  expect page_of(tab)[0] == "Step 5 of 24 · Balloon 2 of 6, orange"
  tab.press("right")
  expect page_of(tab)[0] == "Step 6 of 24 · Balloon 3 of 6, green"
}
