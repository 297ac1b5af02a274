import random
import test_tabs { BrowserTab, css, open_tab, wait }
import ./links { code_for, from_code }
import ./specimens { drawn_design }
import ./visitor { click_all, heading, tally }

with test_tabs

test "swapping a part changes its slider, and a part that's absent has none to move" {
  tab = open_tab("/")
  expect tab.is_disabled("Wings length")
  tab.click("Wings")
  expect tab.is_disabled("Blue")
  tab.click("Butterfly")
  expect tab.value("Wings length") == "54"
  tab.type("Neck length", "30")
  expect tab.texts(css(".sliders output"))
    == ["10 cm", "10 cm", "none", "30 cm", "16 cm", "11 cm", "54 cm", "10 cm"]
}

test "the Dog with no legs is a Floating Perkipup, of six bubbles" {
  set_time_limit(120s)
  tab = open_tab("/")
  click_all(tab, ["Legs", "None"])
  expect heading(tab) == "How to twist the Floating Perkipup"
  expect tally(tab) == "1 balloon · 6 bubbles"
}

test "the Giraffe's neck and legs come back as they were, and the Dog doesn't inherit them" {
  set_time_limit(120s)
  tab = open_tab("/")
  click_all(tab, ["Open the Giraffe", "Keep it", "Neck", "Beaded"])
  expect tab.value("Neck length") == "9"
  tab.click("Straight")
  expect tab.value("Neck length") == "34" and tab.is_disabled("Kept")

  click_all(tab, ["Legs", "None", "Classic"])
  expect tab.value("Legs length") == "22"

  click_all(tab, ["Neck", "Beaded"])
  tab.type("Neck length", "6")
  tab.click("Straight")
  expect tab.value("Neck length") == "34" and tab.is_disabled("Kept")
  tab.click("Beaded")
  expect tab.value("Neck length") == "6"

  click_all(tab, ["Open the Dog", "Beaded"])
  expect tab.value("Neck length") == "5"
}

fn shown_length(tab: BrowserTab, part: Part) -> Text {
  tab.texts(css(".sliders output"))[Int(part)]
}

test "in whatever order she tries a creature's styles, each comes back as she left it" {
  set_time_limit(5m)
  seed = u64(each(0..2))
  original = drawn_design(seed)
  tab = open_tab("/?animal={code_for(original)}")
  var rng = random.new(seed)
  for part in Part.all {
    tab.click(part.label)
    (styles, own) = (part.styles(), original.piece(part).style)
    var seen = Map.of([own], style => (style, shown_length(tab, part)))
    for style in List.filled_by(4, _ => styles[rng.below(styles.size)]) + [own] {
      tab.click(css(".styles button", text: style.label))
      length = shown_length(tab, part)
      first = seen.get_or_insert(style, length)
      expect length == first
    }
  }

  wait(1s)
  expect tab.address() == "/?animal={code_for(original)}"
}

fn open_beaded_giraffe() -> BrowserTab {
  tab = open_tab("/")
  click_all(tab, ["Open the Giraffe", "Neck", "Beaded"])
  tab
}

test "a length is remembered through other changes to the same creature" {
  set_time_limit(120s)
  tab = open_beaded_giraffe()
  tab.type("Name", "Gertie")
  tab.type("Legs length", "30")
  click_all(tab, ["Blue", "Make it blue all over", "Keep it", "Add a balloon", "Straight"])

  expect tab.value("Neck length") == "34"
}

test "a reload forgets the lengths, and so does opening even the creature that's already open" {
  set_time_limit(120s)
  tab = open_beaded_giraffe()
  tab.click("Keep it")
  if each(true, false) { tab.reload() } else { tab.click(css(".repertoire .tile")) }
  click_all(tab, ["Neck", "Straight"])
  expect tab.value("Neck length") == "16"
}

test "a surprise doesn't inherit the last creature's lengths" {
  set_time_limit(120s)
  tab = open_tab("/")
  tab.type("Neck length", "45")
  click_all(tab, ["Neck", "Ruff"])
  tab.type("Neck length", "36")
  click_all(tab, ["Beaded", "Surprise me"])

  surprise = from_code(tab.address().cut('=').1 else "") else panic("no creature")
  style = if surprise.piece(:neck).style == :ruff { Style.straight_neck } else { Style.ruff }
  tab.click(style.label)
  length = surprise.with_style(style).piece(:neck).length
  expect tab.value("Neck length") == "{length}" and length < style.longest
}

test "Undo and Redo bring back each creature with its own remembered lengths" {
  set_time_limit(120s)
  tab = open_beaded_giraffe()
  click_all(tab, ["Open the Dog", "Swan", "Undo", "Undo"])
  (redos, neck) = each((0, "34"), (2, "9"))
  for _ in 0..redos { tab.click("Redo") }
  tab.click("Straight")
  expect tab.value("Neck length") == neck
}
