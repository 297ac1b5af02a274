import random
import test_tabs { BrowserTab, open_tab, wait }
import ./visitor { click_all, heading, open_animal }

with test_tabs

test "in the name field, the keys for Undo and Redo go to the Dragon and back to Rex" {
  set_time_limit(120s)
  tab = open_tab("/")
  tab.type("Name", "Rex")
  click_all(tab, ["Keep it", "Open the Dragon", "Open the Rex", "Name"])
  tab.press("control+z")
  expect heading(tab) == "How to twist the Dragon" and tab.value("Name") == ""
  tab.press("control+shift+z")
  expect heading(tab) == "How to twist the Rex" and tab.value("Name") == "Rex"
  expect tab.is_disabled("Kept")
}

test "the key for Undo doesn't give the Dragon a name that was deleted from the Dog" {
  set_time_limit(120s)
  tab = open_tab("/")
  tab.type("Name", "Rex")
  for key in ["control+a", "backspace"] { tab.press(key) }
  click_all(tab, ["Open the Dragon", "Name"])
  expect heading(tab) == "How to twist the Dragon"
  tab.press("control+z")
  expect heading(tab) == "How to twist the Dog" and tab.value("Name") == ""
}

// The address has the whole creature, though after many changes it waits for a pause.
fn state_of(tab: BrowserTab) -> (Text, Text, Bool, Bool) {
  wait(250ms)
  (tab.address(), tab.value("Name"), tab.is_enabled("Undo"), tab.is_enabled("Redo"))
}

test "whatever she has done, the keys in the name field do just what Undo and Redo do" {
  set_time_limit(5m)
  var rng = random.new(u64(each(0..4)))
  (by_keys, by_buttons) = (open_tab("/"), open_tab("/", browser: "other"))
  for _ in 0..25 {
    match rng.below(4) {
      0 => {
        key = ["a", "b", "backspace"][rng.below(3)]
        for tab in [by_keys, by_buttons] {
          for each_key in ["end", key, "enter"] { tab.press_in("Name", each_key) }
        }
      }
      1 => {
        control = ["Open the Dog", "Open the Bunny", "Floppy", "Blue"][rng.below(4)]
        for tab in [by_keys, by_buttons] { tab.click(control) }
      }
      else => {
        (button, key) =
          [("Undo", "control+z"), ("Redo", "control+shift+z"), ("Redo", "control+y")][rng.below(3)]
        by_keys.press_in("Name", key)
        if by_buttons.is_enabled(button) { by_buttons.click(button) }
      }
    }

    before = state_of(by_buttons)
    expect state_of(by_keys) == before
    if by_keys.is_disabled("Undo") { continue }
    for key in ["control+z", "control+shift+z"] { by_keys.press_in("Name", key) }
    expect state_of(by_keys) == before
  }
}

test "in Twist along, the key for Undo changes neither the creature nor its name" {
  set_time_limit(120s)
  tab = open_tab("/")
  tab.type("Name", "Rex")
  click_all(tab, ["Open the Dragon", "Twist along"])
  before = (tab.address(), tab.value("Name"))
  for key in ["control+z", "escape"] { tab.press(key) }
  expect (tab.address(), tab.value("Name")) == before
}

test "in the middle of a name, the key for Undo takes back the typing, and she can type on" {
  set_time_limit(120s)
  tab = open_tab("/")
  tab.type("Name", "Rex")
  tab.press("meta+z")
  expect tab.value("Name") == "" and tab.is_focused("Name")
  for key in ["meta+shift+z", "y"] { tab.press(key) }
  expect tab.value("Name") == "Rexy"
  tab.click("Undo")
  expect tab.value("Name") == "Rex"
}

test "Ctrl+Y is Redo in the name field, and nowhere else" {
  set_time_limit(120s)
  tab = open_animal("Dragon")
  tab.press("control+z")
  expect heading(tab) == "How to twist the Dog" and not tab.is_focused("Name")
  tab.press("control+y")
  expect heading(tab) == "How to twist the Dog"
  tab.press_in("Name", "control+y")
  expect heading(tab) == "How to twist the Dragon"
}
