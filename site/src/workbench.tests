import random
import test_tabs { BrowserTab, css, open_tab, wait }
import ./specimens { drawn_design }

with test_tabs

test "the Giraffe's neck and legs come back as they were, and the Dog doesn't inherit them" {
  set_time_limit(120s)
  tab = open_tab("/")
  for control in ["Open the Giraffe", "Keep it", "Neck", "Beaded"] { tab.click(control) }
  expect tab.value("Neck length") == "9"
  tab.click("Straight")
  expect tab.value("Neck length") == "34" and tab.is_disabled("Kept")

  for control in ["Legs", "None", "Classic"] { tab.click(control) }
  expect tab.value("Legs length") == "22"

  for control in ["Neck", "Beaded"] { tab.click(control) }
  tab.type("Neck length", "6")
  tab.click("Straight")
  expect tab.value("Neck length") == "34" and tab.is_disabled("Kept")
  tab.click("Beaded")
  expect tab.value("Neck length") == "6"

  for control in ["Open the Dog", "Beaded"] { tab.click(control) }
  expect tab.value("Neck length") == "5"
}

fn shown_length(tab: BrowserTab, part: Part) -> Text {
  tab.texts(css(".sliders output"))[Int(part)]
}

test "in whatever order she tries a creature's styles, each comes back as she left it" {
  set_time_limit(5m)
  seed = u64(each(0..2))
  original = drawn_design(seed)
  tab = open_tab("/?animal={original.code()}")
  var rng = random.new(seed)
  for part in Part.all {
    tab.click(part.label)
    (styles, own) = (part.styles(), original.piece(part).style)
    var seen = Map.of([own], style => (style, shown_length(tab, part)))
    for style in List.filled_by(4, _ => styles[rng.below(styles.size)]) + [own] {
      tab.click(css(".styles button", text: style.label))
      length = shown_length(tab, part)
      first = seen.get_or_insert(style, length)
      expect length == first
    }
  }

  wait(1s)
  expect tab.address() == "/?animal={original.code()}"
}
