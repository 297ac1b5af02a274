import test_tabs { css, open_tab }
import ./visitor { click_all }

with test_tabs

test "Undo takes back a whole drag, and only that drag" {
  set_time_limit(120s)
  tab = open_tab("/")
  expect tab.is_disabled("Undo")
  box = tab.bounding_box("Neck length")
  tab.point_at("Neck length", box.width * 0.4, box.height / 2.0)
  tab.pointer_down()
  for across in [0.6, 0.8, 0.999] {
    tab.point_at("Neck length", box.width * across, box.height / 2.0)
  }

  tab.pointer_up()
  tab.type("Neck length", "30")

  tab.click("Undo")
  expect tab.value("Neck length") == "45"
  tab.press("control+z")
  expect tab.value("Neck length") == "9" and tab.is_disabled("Undo")
  tab.click("Redo")
  expect tab.value("Neck length") == "45"
}

test "choosing what's already chosen leaves nothing to undo" {
  tab = open_tab("/")
  tab.click("Perky")
  tab.click("Pink")
  tab.click("Open the Dog")
  expect tab.is_disabled("Undo")
}

test "Surprise me gives a new creature each time, and Undo brings back the last" {
  set_time_limit(120s)
  tab = open_tab("/")
  tab.click("Surprise me")
  first = tab.texts(css(".step h4"))
  tab.click("Surprise me")
  expect tab.texts(css(".step h4")) != first
  tab.click("Undo")
  expect tab.texts(css(".step h4")) == first
}

test "a burst of typing is one step, until she leaves the field or makes another change" {
  set_time_limit(120s)
  tab = open_tab("/")
  for key in ["a", "b", "enter", "c", "d"] { tab.press_in("Name", key) }
  tab.click("Blue")
  for key in ["end", "e", "f"] { tab.press_in("Name", key) }

  for name in ["abcdef", "abcd", "abcd", "ab"] {
    expect tab.value("Name") == name
    tab.click("Undo")
  }

  expect tab.value("Name") == "" and tab.is_disabled("Undo")
}

test "opening the creature that's already open is no step, and leaves Redo as it was" {
  set_time_limit(120s)
  tab = open_tab("/")
  click_all(tab, ["Floppy", "Undo", "Open the Dog"])
  expect tab.is_disabled("Undo")
  tab.click("Redo")
  expect tab.value("Ears length") == "24"
}
