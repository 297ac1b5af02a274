import random
import test_tabs { BrowserTab, css, open_tab, wait }
import ./visitor { click_all, heading }

with test_tabs

test "the page paints a pink dog, and repaints it in a new color" {
  tab = open_tab("/")
  box = tab.bounding_box(css("#portrait"))
  pink = tab.color_at(css("#portrait"), box.width * 0.55, box.height * 0.57)
  expect pink.a == 255 and pink.r > pink.b > pink.g
  expect tab.color_at(css("#portrait"), 5.0, 5.0).a == 0

  tab.click("Blue")
  tab.click("Make it blue all over")
  blue = tab.color_at(css("#portrait"), box.width * 0.55, box.height * 0.57)
  expect blue.b > blue.g > blue.r
}

test "swapping a part changes its slider, and a part that's absent has none to move" {
  tab = open_tab("/")
  expect tab.is_disabled("Wings length")
  tab.click("Wings")
  expect tab.is_disabled("Blue")
  tab.click("Butterfly")
  expect tab.value("Wings length") == "54"
  tab.type("Neck length", "30")
  expect tab.texts(css(".sliders output"))
    == ["10 cm", "10 cm", "none", "30 cm", "16 cm", "11 cm", "54 cm", "10 cm"]
}

test "Undo takes back a whole drag, and only that drag" {
  set_time_limit(120s)
  tab = open_tab("/")
  expect tab.is_disabled("Undo")
  box = tab.bounding_box("Neck length")
  tab.point_at("Neck length", box.width * 0.4, box.height / 2.0)
  tab.pointer_down()
  for across in [0.6, 0.8, 0.999] {
    tab.point_at("Neck length", box.width * across, box.height / 2.0)
  }

  tab.pointer_up()
  tab.type("Neck length", "30")

  tab.click("Undo")
  expect tab.value("Neck length") == "45"
  tab.press("control+z")
  expect tab.value("Neck length") == "9" and tab.is_disabled("Undo")
  tab.click("Redo")
  expect tab.value("Neck length") == "45"
}

test "choosing what's already chosen leaves nothing to undo" {
  tab = open_tab("/")
  tab.click("Perky")
  tab.click("Pink")
  tab.click("Open the Dog")
  expect tab.is_disabled("Undo")
}

test "the dog's steps and lengths add up, and a longer neck takes a second balloon" {
  tab = open_tab("/")
  expect tab.texts(css(".step h4")) == [
    "Snout 10 cm",
    "Left ear 10 cm",
    "Right ear 10 cm",
    "Neck 9 cm",
    "Front left leg 11 cm",
    "Front right leg 11 cm",
    "Body 16 cm",
    "Back left leg 11 cm",
    "Back right leg 11 cm",
    "Tail 10 cm",
  ]
  expect tab.texts(css(".step p"))[2] == "Fold it beside bubble 2, and lock it at B."
  expect tab.texts(css(".strip .bubble")).join(" ") == "10 10 10 9 11 11 16 11 11 10"
  expect tab.texts(css(".sum"))
    == ["Uses 137 of 150 cm: 109 for bubbles, 20 for twists, 4 for the knot and 4 to tie off."]

  tab.type("Neck length", "22")
  expect tab.texts(css(".supplies li")) == ["1 pink balloon"]
  expect tab.texts(css(".sum"))
    == ["Uses 150 of 150 cm: 122 for bubbles, 20 for twists, 4 for the knot and 4 to tie off."]
  for neck in ["23", "26", "27"] {
    tab.type("Neck length", neck)
    expect tab.texts(css(".supplies li")) == ["2 pink balloons"]
  }

  expect tab.texts(css(".sum")) == [
    "Uses 99 of 150 cm: 79 for bubbles, 12 for twists, 4 for the knot and 4 to tie off.",
    "Uses 64 of 150 cm: 48 for bubbles, 8 for twists, 4 for the knot and 4 to tie off.",
  ]
  expect tab.texts(css(".step-number")).join(" ") == "1 2 3 4 5 6 7 8 9 10"
}

test "a step's picture that's out of sight catches up with a change" {
  tab = open_tab("/")
  tab.click("Blue")
  tab.click("Make it blue all over")
  wait(1s)

  // The seventh step makes the body, which is a little below and to the right of the middle.
  picture = css(".step:nth-of-type(7) canvas")
  box = tab.bounding_box(picture)
  body = tab.color_at(picture, box.width * 0.55, box.height * 0.59)
  expect body.b > 180 and body.r < 100
}

test "the page fits a phone, even with a long name" {
  set_time_limit(120s)
  tab = open_tab("/")
  tab.resize(360, 740)
  tab.click("Open the Dragon")
  tab.type("Name", "W".repeat(40))
  tab.click("Keep it")
  expect not tab.overflows_horizontally(css("html"))
  expect not tab.bounding_box("Name").overlaps(tab.bounding_box(css(".tally")))
}

test "on a phone, a color that's reached by the keyboard isn't under the portrait" {
  set_time_limit(120s)
  tab = open_tab("/")
  tab.resize(390, 700)
  teal = css(".swatch[aria-label=Teal]")
  tab.focus("Tail length")
  while not tab.is_focused(teal) { tab.press("shift+tab") }

  expect not tab.bounding_box(teal).overlaps(tab.bounding_box(css(".stage")))
}

// The parts' panel can be taller than the room that's left, so this looks at a control's top.
fn expect_focus_in_sight(tab: BrowserTab, height: Int) {
  (focused, stage) = (tab.bounding_box(css(":focus")), tab.bounding_box(css(".stage")))
  expect max(0.0, stage.y + stage.height) <= focused.y + 1.0 and focused.y < F64(height)
}

test "in a narrow window, every control below the portrait is in sight while it has the focus" {
  set_time_limit(120s)
  (width, height) = each((320, 640), (600, 620))
  tab = open_tab("/")
  tab.resize(width, height)
  tab.focus("Twist along")
  for (key, last) in [("tab", "Copy link"), ("shift+tab", "Open the Dog")] {
    while not tab.is_focused(last) {
      tab.press(key)
      expect_focus_in_sight(tab, height)
    }
  }
}

test "random clicking and typing never breaks the page" {
  set_time_limit(5m)
  open_tab("/").run_random_steps(40)
}

test "a balloon's strip is to scale" {
  tab = open_tab("/")
  pixels_per_cm = tab.bounding_box(css(".strip")).width / 150.0
  body = tab.bounding_boxes(css(".strip .bubble"))[6]
  tie_off = tab.bounding_box(css(".strip .tie-off"))
  spare = tab.bounding_box(css(".strip .spare"))
  expect (body.width / pixels_per_cm).is_near(16.0, 0.1)
  expect (tie_off.width / pixels_per_cm).is_near(4.0, 0.1)
  expect (spare.width / pixels_per_cm).is_near(13.0, 0.1)

  // From the body to the tie-off there are four bubbles, of 48 cm in all, and four twists.
  expect ((tie_off.x - body.x) / pixels_per_cm).is_near(56.0, 0.1)
  expect ((spare.x - body.x) / pixels_per_cm).is_near(60.0, 0.1)
}

test "Surprise me gives a new creature each time, and Undo brings back the last" {
  set_time_limit(120s)
  tab = open_tab("/")
  tab.click("Surprise me")
  first = tab.texts(css(".step h4"))
  tab.click("Surprise me")
  expect tab.texts(css(".step h4")) != first
  tab.click("Undo")
  expect tab.texts(css(".step h4")) == first
}

test "in the name field, the keys for Undo and Redo go to the Dragon and back to Rex" {
  set_time_limit(120s)
  tab = open_tab("/")
  tab.type("Name", "Rex")
  click_all(tab, ["Keep it", "Open the Dragon", "Open the Rex", "Name"])
  tab.press("control+z")
  expect heading(tab) == "How to twist the Dragon" and tab.value("Name") == ""
  tab.press("control+shift+z")
  expect heading(tab) == "How to twist the Rex" and tab.value("Name") == "Rex"
  expect tab.is_disabled("Kept")
}

test "the key for Undo doesn't give the Dragon a name that was deleted from the Dog" {
  set_time_limit(120s)
  tab = open_tab("/")
  tab.type("Name", "Rex")
  for key in ["control+a", "backspace"] { tab.press(key) }
  click_all(tab, ["Open the Dragon", "Name"])
  expect heading(tab) == "How to twist the Dragon"
  tab.press("control+z")
  expect heading(tab) == "How to twist the Dog" and tab.value("Name") == ""
}

// The address has the whole creature, though after many changes it waits for a pause.
fn state_of(tab: BrowserTab) -> (Text, Text, Bool, Bool) {
  wait(250ms)
  (tab.address(), tab.value("Name"), tab.is_enabled("Undo"), tab.is_enabled("Redo"))
}

test "whatever she has done, the keys in the name field do just what Undo and Redo do" {
  set_time_limit(5m)
  var rng = random.new(u64(each(0..4)))
  (by_keys, by_buttons) = (open_tab("/"), open_tab("/", browser: "other"))
  for _ in 0..25 {
    match rng.below(4) {
      0 => {
        key = ["a", "b", "backspace"][rng.below(3)]
        for tab in [by_keys, by_buttons] {
          for each_key in ["end", key, "enter"] { tab.press_in("Name", each_key) }
        }
      }
      1 => {
        control = ["Open the Dog", "Open the Bunny", "Floppy", "Blue"][rng.below(4)]
        for tab in [by_keys, by_buttons] { tab.click(control) }
      }
      else => {
        (button, key) =
          [("Undo", "control+z"), ("Redo", "control+shift+z"), ("Redo", "control+y")][rng.below(3)]
        by_keys.press_in("Name", key)
        if by_buttons.is_enabled(button) { by_buttons.click(button) }
      }
    }

    before = state_of(by_buttons)
    expect state_of(by_keys) == before
    if by_keys.is_disabled("Undo") { continue }
    for key in ["control+z", "control+shift+z"] { by_keys.press_in("Name", key) }
    expect state_of(by_keys) == before
  }
}

test "in Twist along, the key for Undo changes neither the creature nor its name" {
  set_time_limit(120s)
  tab = open_tab("/")
  tab.type("Name", "Rex")
  click_all(tab, ["Open the Dragon", "Twist along"])
  before = (tab.address(), tab.value("Name"))
  for key in ["control+z", "escape"] { tab.press(key) }
  expect (tab.address(), tab.value("Name")) == before
}

test "in the middle of a name, the key for Undo takes back the typing, and she can type on" {
  set_time_limit(120s)
  tab = open_tab("/")
  tab.type("Name", "Rex")
  tab.press("meta+z")
  expect tab.value("Name") == "" and tab.is_focused("Name")
  for key in ["meta+shift+z", "y"] { tab.press(key) }
  expect tab.value("Name") == "Rexy"
  tab.click("Undo")
  expect tab.value("Name") == "Rex"
}
