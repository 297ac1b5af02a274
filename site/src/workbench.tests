import test_tabs { open_tab }

with test_tabs

test "the Giraffe's neck and legs come back as they were, and the Dog doesn't inherit them" {
  set_time_limit(120s)
  tab = open_tab("/")
  for control in ["Open the Giraffe", "Keep it", "Neck", "Beaded"] { tab.click(control) }
  expect tab.value("Neck length") == "9"
  tab.click("Straight")
  expect tab.value("Neck length") == "34" and tab.is_disabled("Kept")

  for control in ["Legs", "None", "Classic"] { tab.click(control) }
  expect tab.value("Legs length") == "22"

  for control in ["Neck", "Beaded"] { tab.click(control) }
  tab.type("Neck length", "6")
  tab.click("Straight")
  expect tab.value("Neck length") == "34" and tab.is_disabled("Kept")
  tab.click("Beaded")
  expect tab.value("Neck length") == "6"

  for control in ["Open the Dog", "Beaded"] { tab.click(control) }
  expect tab.value("Neck length") == "5"
}
