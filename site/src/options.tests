import test_tabs { BrowserTab, TestColor, css, open_tab, wait }
import ./camera { usual_turn }
import ./links { code_for }
import ./pixels { tile_canvas }
import ./scene
import ./sculpture { Sculpture }
import ./shelf
import ./specimens { drawn_with_choices, ready_made }
import ./visitor { click_all, open_animal, tally }

with test_tabs

fn verdict(tab: BrowserTab) -> Text { tab.texts(css(".verdict")).join("") }

test "a small horn is doubled, or else takes a second balloon" {
  set_time_limit(120s)
  tab = open_tab("/")
  expect verdict(tab) == "This creature is a single route, so it needs neither."
  tab.click("Horns")
  tab.click("Unicorn")
  expect verdict(tab) == "No doubling was found that saves this creature a balloon."

  // The dog takes 137 cm, and two horns of 8 cm with their twists would make that 157.
  tab.type("Horns length", "8")
  tab.type("Balloon length", "156")
  expect tally(tab) == "2 balloons · 11 bubbles"
  tab.type("Balloon length", "157")
  expect tally(tab) == "1 balloon · 12 bubbles"
  expect verdict(tab) == "Doubling the horn saves 1 balloon."
  expect tab.texts(css(".step h4"))[3..5] == ["Horn 8 cm", "Horn, doubled 8 cm"]

  tab.click("Add a balloon")
  expect tally(tab) == "2 balloons · 11 bubbles"
  expect verdict(tab) == "Doubling the horn would save 1 balloon."
  expect tab.texts(css(".sum"))[0]
    == "Uses 54 of 157 cm: 38 for bubbles, 8 for twists, 4 for the knot and 4 to tie off."
}

test "the twist allowance counts against the balloon, and is remembered" {
  set_time_limit(120s)
  tab = open_tab("/")
  tab.type("Each twist takes", "3")
  tab.reload()
  expect tab.texts(css(".sum"))
    == ["Uses 147 of 150 cm: 109 for bubbles, 30 for twists, 4 for the knot and 4 to tie off."]
  tab.type("Each twist takes", "4")
  expect tally(tab) == "2 balloons · 10 bubbles"
}

test "the dog fits a balloon of 137 cm exactly, and the tie-off isn't inflated" {
  set_time_limit(120s)
  tab = open_tab("/")
  tab.type("Balloon length", "137")
  expect tally(tab) == "1 balloon · 10 bubbles"
  expect tab.texts(css(".preparation"))
    == ["Inflate about 109 cm, leave the rest flat, and knot it."]
  tab.type("Balloon length", "136")
  expect tally(tab) == "2 balloons · 10 bubbles"
}

test "the longest bubble can be tied off on the shortest balloon" {
  set_time_limit(120s)
  tab = open_tab("/")
  click_all(tab, ["Wings", "Loops", "Blue"])
  tab.type("Wings length", "70")
  tab.type("Balloon length", "90")
  tab.type("Each twist takes", "5")
  expect tab.texts(css(".supplies li")) == ["3 pink balloons", "2 blue balloons"]
  wing = "Uses 83 of 90 cm: 70 for bubbles, 5 for twists, 4 for the knot and 4 to tie off."
  expect tab.texts(css(".sum")).count(sum => sum == wing) == 2
}

test "saved settings that are out of range give way to the usual ones" {
  tab = open_tab("/")
  tab.store(:local, "settings", `{"balloon_length":5}`)
  tab.reload()
  expect tab.value("Balloon length") == "150"
}

// The pixels along each of the Dragon's twins, on its ready-made tile and on its kept one.
fn dragon_tiles(tab: BrowserTab) -> List<TestColor> {
  model = Sculpture(ready_made("Dragon"))
  sausages = scene.portrait(model, shelf.frame, usual_turn).sausages
  twins = sausages.filter(it => model.plan.bubbles[it.bubble].twin_of is not none)
  [".shelf", ".repertoire"].flat_map(row => {
    tile_canvas("{row} [aria-label='Open the Dragon']").pixels(tab, twins.flat_map(it => it.spine))
  })
}

test "Add a balloon is remembered, and changes no tile, no link and not Kept" {
  set_time_limit(120s)
  tab = open_animal("Dragon")
  tab.click("Keep it")
  before = dragon_tiles(tab)
  expect before.any(pixel => pixel.a == 255)
  tab.click("Add a balloon")
  wait(1s)
  expect dragon_tiles(tab) == before

  tab.reload()
  expect tab.attribute("Add a balloon", "aria-pressed") == "true" and tab.is_disabled("Kept")
  expect tally(tab) == "8 balloons · 21 bubbles"
  expect tally(open_tab(tab.address(), browser: "friend")) == "6 balloons · 24 bubbles"
}

test "Use offcuts is remembered, and changes neither the link nor Kept" {
  set_time_limit(120s)
  tab = open_tab("/")
  click_all(tab, ["Open the Dragon", "Keep it"])
  link = tab.address()
  expect not tab.is_checked("Use offcuts")
  tab.click("Use offcuts")
  wait(1s)
  expect tab.address() == link and tab.is_disabled("Kept")

  tab.reload()
  expect tab.is_checked("Use offcuts") and tab.is_visible("1 offcut")
  expect tab.address() == link and tab.is_disabled("Kept")
}

test "settings from before there were offcuts open as they were, with the box unchecked" {
  tab = open_tab("/")
  tab.store(:local, "settings", `{"balloon_length":140,"twist_allowance":3,"doubles_bubbles":true}`)
  tab.reload()
  expect tab.value("Balloon length") == "140" and tab.value("Each twist takes") == "3"
  expect not tab.is_checked("Use offcuts")
}

test "Use offcuts stays beside the balloon length, in a window of any width" {
  set_time_limit(120s)
  tab = open_tab("/")
  for width in [320, 600, 800, 1280] {
    tab.resize(width, 800)
    (slider, box) = (tab.bounding_box("Balloon length"), tab.bounding_box("Use offcuts"))
    expect 0.0 < box.x - (slider.x + slider.width) < 30.0 and box.y.is_near(slider.y, 15.0)
    expect not tab.overflows_horizontally(css("html"))
  }
}

const costly = "jaws-12-orange.floppy_ears-30-orange.no_horns-0-red.sturdy_neck-22-orange."
  + "slim_body-13-orange.stilts-19-orange.dragon_wings-26-red.pompom_tail-13-red"

const thrifty = "button_nose-13-lime.bunny_ears-39-blue.crest-24-blue.beaded_neck-6-lime."
  + "spiky_body-8-lime.flippers-21-lime.no_wings-0-blue.fin_tail-24-lime"

// Adds up the list of balloons to take, such as "2 red balloons", and leaves out its offcuts.
fn to_take(tab: BrowserTab) -> Int {
  items = tab.texts(css(".supplies li")).filter(item => item.contains(" balloon"))
  items.sum(item => item.cut(' ').0.to_int() else panic("no number in {item}"))
}

test "with offcuts, doubling is judged by the new balloons that she takes" {
  set_time_limit(120s)
  (code, with_twins, without, chosen, unchosen) = each(
    (
      code_for(ready_made("Dragon")),
      5,
      5,
      "3 bubbles saves no new balloons",
      "3 bubbles would save no new balloons",
    ),
    (Text(costly), 5, 4, "2 bubbles adds 1 new balloon", "2 bubbles would add 1 new balloon"),
    (Text(thrifty), 3, 4, "2 bubbles saves 1 new balloon", "2 bubbles would save 1 new balloon"),
  )
  tab = open_tab("/?animal={code}")
  tab.click("Use offcuts")
  expect to_take(tab) == with_twins and verdict(tab) == "Doubling {chosen}."
  tab.click("Add a balloon")
  expect to_take(tab) == without and verdict(tab) == "Doubling {unchosen}."
}

// How many balloons a sentence says are saved, which is negative if they're added.
fn saving_in(sentence: Str) -> Int {
  effect = sentence.cut_text(" save").1 else sentence.cut_text(" add").1 else return 0
  count = effect.words().list().filter_map(word => word.to_int()).first() else 0
  if sentence.contains(" add") { -count } else { count }
}

test "whatever the creature, what's said to be saved or added is the change in what she takes" {
  set_time_limit(120s)
  design = drawn_with_choices(u64(each(0..8)))
  tab = open_tab("/?animal={code_for(design)}")
  for _ in ["with offcuts", "without"] {
    tab.click("Use offcuts")
    var taken = List<Int>(), said = List<Int>()
    for remedy in ["Add a balloon", "Double a bubble"] {
      tab.click(remedy)
      taken.push(to_take(tab))
      said.push(saving_in(verdict(tab)))
      about_choices = tab.texts(css(".choices-verdict p"))[0]
      tab.click("Clear my choices")
      expect saving_in(about_choices) == to_take(tab) - taken[taken.size - 1]
      tab.click("Undo")
    }

    expect said == [taken[0] - taken[1], taken[0] - taken[1]]
  }
}
