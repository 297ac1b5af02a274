import test_tabs { BrowserTab, css, open_tab, role }
import ./camera { usual_turn }
import ./design { Design }
import ./pixels { Canvas, portrait_canvas, tile_canvas }
import ./scene
import ./sculpture { Sculpture }
import ./visitor { click_all, open_animal, open_part, tally, verdicts }

with test_tabs

// Opens an animal, with its choices unfolded.
fn open_choices(animal: Str, part: Part) -> BrowserTab {
  tab = open_animal(animal)
  open_part(tab, part)
  tab.click(css("summary"))
  tab
}

fn sets(tab: BrowserTab) -> List<Text> {
  tab.texts(css(".set-name, .set [aria-pressed=true]")).chunks(2).map(it => it.join(" "))
}

test "each part of the Dragon lists its own sets, all at Auto" {
  set_time_limit(120s)
  tab = open_choices("Dragon", :body)
  expect tally(tab) == "6 balloons · 24 bubbles"
  expect verdicts(tab) == ["Doubling 3 bubbles saves 2 balloons."]
  expect sets(tab) == ["Body Auto", "Spike Auto"] and not tab.is_checked("Own balloon")
  open_part(tab, :wings)
  expect sets(tab) == ["Wing arm Auto", "Wing top Auto", "Wing edge Auto"]
  open_part(tab, :legs)
  expect sets(tab).is_empty() and tab.is_visible("There's nothing to double here.")
  expect tab.is_enabled("Own balloon") and not tab.is_visible("Clear my choices")
}

test "the instructions say what her choices add or save, at the same settings" {
  set_time_limit(120s)
  tab = open_choices("Dragon", :body)
  tab.click("Spike: Never")
  expect tally(tab) == "7 balloons · 22 bubbles"
  expect verdicts(tab) == ["Doubling the head saves 1 balloon.", "Your choices add 1 balloon."]

  click_all(tab, ["Add a balloon", "Spike: Always"])
  expect tally(tab) == "7 balloons · 23 bubbles"
  expect verdicts(tab)
    == ["Doubling the head would save 1 balloon.", "Your choices save 1 balloon."]

  click_all(tab, ["Double a bubble", "Open the Reindeer", "Horns", "Inner tine: Never"])
  expect tab.texts(css(".step h4 span")).filter(title => title.ends_with("doubled"))
    == ["Left outer tine, doubled", "Right outer tine, doubled"]
  expect tally(tab).starts_with("4 balloons")
  expect verdicts(tab)[1] == "Your choices make no difference to the number of balloons."

  tab.set_printing(true)
  expect tab.is_visible(css(".choices-verdict p")) and not tab.is_visible("Clear my choices")
}

test "with offcuts, her choices are judged by the new balloons that she takes" {
  set_time_limit(120s)
  tab = open_choices("Reindeer", :horns)
  tab.click("Use offcuts")
  new_balloons: List<Text> = ["1 brown balloon", "1 yellow balloon", "1 red balloon"]
  expect tally(tab).starts_with("4 balloons")
  expect tab.texts(css(".supplies li")) == new_balloons + ["1 offcut"]
  click_all(tab, ["Inner tine: Never", "Outer tine: Never"])
  expect tally(tab).starts_with("5 balloons")
  expect tab.texts(css(".supplies li")) == new_balloons + ["2 offcuts"]
  expect verdicts(tab)[1] == "Your choices make no difference to the number of new balloons."

  click_all(tab, ["Open the Dog", "Ears", "Own balloon"])
  expect tab.texts(css(".supplies li")) == ["2 pink balloons"]
  expect verdicts(tab)[1] == "Your choices add 1 new balloon."
}

fn lengths_used(tab: BrowserTab) -> List<Text> {
  tab.texts(css(".sum")).map(sum => Text(sum.words().list()[1]))
}

test "Own balloon parts the Dog's ears, or its legs, from the rest" {
  set_time_limit(120s)
  tab = open_choices("Dog", :ears)
  tab.click("Own balloon")
  expect tab.texts(css(".supplies li")) == ["2 pink balloons"]
    and lengths_used(tab) == ["113", "32"]
  click_all(tab, ["Own balloon", "Legs", "Own balloon"])
  expect lengths_used(tab) == ["85", "34", "34"]
  expect verdicts(tab)[1] == "Your choices add 2 balloons."
}

test "Own balloon is counted on a badge, and is kept but can't be changed while the part is None" {
  set_time_limit(120s)
  tab = open_choices("Dog", :ears)
  badge = css("summary .badge")
  expect tab.count(badge) == 0
  tab.click("Own balloon")
  expect tab.texts(badge) == ["1 choice"]

  tab.click("None")
  expect tab.is_checked("Own balloon") and tab.is_disabled("Own balloon")
  expect tab.address().contains(".no_ears-0-pink-own_balloon.")
  expect verdicts(tab)[1] == "Your choices make no difference to the number of balloons."

  tab.click("Perky")
  expect tab.is_checked("Own balloon") and tab.is_enabled("Own balloon")
  expect verdicts(tab)[1] == "Your choices add 1 balloon."
}

fn has_three_choices(tab: BrowserTab) -> Bool {
  sets(tab) == ["Body Always", "Spike Never"] and tab.is_checked("Own balloon")
}

test "choices come back with their style, and one Undo takes back clearing them" {
  set_time_limit(120s)
  tab = open_choices("Dragon", :body)
  click_all(tab, ["Body: Always", "Spike: Never", "Own balloon", "Keep it", "Slim"])
  expect sets(tab) == ["Body Auto"] and tab.is_checked("Own balloon") and tab.is_enabled("Keep it")
  tab.click("Spiky")
  expect has_three_choices(tab) and tab.is_disabled("Kept")

  tab.click("Clear my choices")
  expect tab.address()
    == "/?animal=jaws-12-lime.no_ears-0-green.unicorn_horn-9-orange."
      + "straight_neck-19-green.spiky_body-9-green.classic_legs-10-green.dragon_wings-22-orange."
      + "curly_tail-38-green"
  expect tab.attribute(css(".shelf .tile", text: "Dragon"), "aria-pressed") == "true"
  expect verdicts(tab).size == 1

  tab.press("control+z")
  expect has_three_choices(tab) and tab.is_disabled("Kept")
}

test "each choice is one step of Undo, and sliders and colors change none" {
  set_time_limit(120s)
  tab = open_choices("Dragon", :body)
  click_all(tab, ["Body: Always", "Spike: Never", "Spike: Never", "Own balloon"])
  click_all(tab, ["Blue", "Make it blue all over"])
  tab.type("Body length", "12")
  expect has_three_choices(tab)

  click_all(tab, ["Undo", "Undo", "Undo", "Undo"])
  expect sets(tab) == ["Body Always", "Spike Never"] and not tab.is_checked("Own balloon")
  tab.click("Undo")
  expect sets(tab) == ["Body Always", "Spike Auto"]
}

test "a remembered choice can be cleared, which can be undone, and is forgotten as a length is" {
  set_time_limit(120s)
  tab = open_choices("Dog", :tail)
  click_all(tab, ["Tail: Always", "Curly"])
  expect sets(tab) == ["Tail Auto"]
  expect verdicts(tab)[1] == "You have choices remembered for other styles."

  (controls, tail) = each(
    ("Clear my choices", "Tail Auto"),
    ("Clear my choices, Undo", "Tail Always"),
    ("Open the Giraffe", "Tail Auto"),
    ("Open the Giraffe, Undo", "Tail Always"),
  )
  click_all(tab, controls.split_text(", ").list().map(control => Text(control)))
  tab.click("Perky")
  expect sets(tab) == [tail]
}

// Whether the canvas shows both of the pink Dog's tails.
fn has_two_tails(tab: BrowserTab, canvas: Canvas) -> Bool {
  model = Sculpture(Design(:pink).with_twin_choice(:tail, "tail", :always))
  tails = scene.portrait(model, canvas.frame, usual_turn).sausages.filter(it => it.part == :tail)
  tails.size == 2 and tails.all(tail => {
    canvas.color_at(tab, tail.spine[tail.spine.size - 1]) == :pink
  })
}

fn tile(position: Int) -> Canvas { tile_canvas(".repertoire li:nth-child({position})") }

test "the Dog with two tails is a creature of its own, in the portrait and in the repertoire" {
  set_time_limit(120s)
  tab = open_choices("Dog", :tail)
  expect not has_two_tails(tab, portrait_canvas)
  click_all(tab, ["Keep it", "Tail: Always", "Keep it"])
  expect has_two_tails(tab, portrait_canvas)
  expect tally(tab) == "1 balloon · 11 bubbles" and lengths_used(tab) == ["149"]

  tab.reload()
  expect tab.count(css(".repertoire .tile")) == 2 and tab.is_disabled("Kept")
  expect has_two_tails(tab, tile(1)) and not has_two_tails(tab, tile(2))

  tab.click(css(".repertoire li:nth-child(1) .remove"))
  expect tab.count(css(".repertoire .tile")) == 1 and tab.is_enabled("Keep it")
}

test "a link has her choices, and can't be read with a style that they don't suit" {
  set_time_limit(120s)
  tab = open_choices("Dog", :tail)
  click_all(tab, ["Tail: Always", "Copy link"])
  link = "/?{(tab.copied() else "").cut('?').1 else ""}"

  friend = open_tab(link, browser: "friend")
  open_part(friend, :tail)
  friend.click(css("summary"))
  expect sets(friend) == ["Tail Always"] and tally(friend) == "1 balloon · 11 bubbles"

  friend.visit(link.replace("perky_tail-10", "fan_tail-28"))
  expect friend.is_visible("That link's creature couldn't be read, so here's a dog.")
  expect tally(friend) == "1 balloon · 10 bubbles"
}

test "a repertoire from before there were choices opens whole, with none" {
  set_time_limit(120s)
  code = "snout-10-red.perky_ears-10-red.no_horns-0-red.straight_neck-31-red."
    + "spiky_body-9-red.stilts-20-red.no_wings-0-red.perky_tail-10-red"
  tab = open_tab("/")
  tab.store(:local, "repertoire", `{"entries":[{"name":"Rex","code":"` + code + `"}]}`)
  tab.reload()
  tab.click("Open the Rex")
  expect tab.count(css(".repertoire .alert, .choices-verdict")) == 0 and tab.is_disabled("Kept")
  expect tab.address() == "/?animal={code}&name=Rex"
}

test "the choices fit a small phone" {
  set_time_limit(120s)
  tab = open_choices("Dragon", :wings)
  tab.resize(320, 640)
  click_all(tab, ["Wing edge: Always", "Own balloon"])
  expect sets(tab) == ["Wing arm Auto", "Wing top Auto", "Wing edge Always"]
  expect not tab.overflows_horizontally(css("html"))
  expect tab.bounding_boxes(css(".set button")).all(box => box.height >= 24.0 and box.width >= 44.0)
}
