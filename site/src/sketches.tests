import test_tabs { BoundingBox, BrowserTab, TestColor, css, open_tab, wait }
import ./guide
import ./pixels { card_canvas }
import ./sculpture { Sculpture }
import ./specimens { ready_made }

with test_tabs

fn open_with_steps_out_of_sight() -> BrowserTab {
  tab = open_tab("/")
  tab.resize(1280, 720)
  wait(1s)
  expect tab.bounding_boxes(css(".step"))[0].y > 720.0
  tab
}

type Way = by_the_browser | by_the_button

// No time passes before the pictures are read.
fn expect_printout_of(tab: BrowserTab, model: Sculpture, way: Way) {
  if way == :by_the_button { tab.click("Print") } else { tab.set_printing(true) }
  for instruction in guide.instructions_for(model.plan) {
    picture = diagram.of_step(model, instruction, frame)
    expect card_canvas(instruction.number).expect_bubbles(tab, picture) == 1
  }

  tab.set_printing(false)
}

test "a step's picture that's out of sight catches up with a change" {
  tab = open_tab("/")
  tab.click("Blue")
  tab.click("Make it blue all over")
  wait(1s)

  // The seventh step makes the body, which is a little below and to the right of the middle.
  picture = css(".step:nth-of-type(7) canvas")
  box = tab.bounding_box(picture)
  body = tab.color_at(picture, box.width * 0.55, box.height * 0.59)
  expect body.b > 180 and body.r < 100
}

test "a printout straight after opening the Dragon has its pictures, and after Undo the Dog's" {
  set_time_limit(120s)
  tab = open_with_steps_out_of_sight()
  way = each(Way.by_the_browser, Way.by_the_button)
  tab.click("Open the Dragon")
  expect_printout_of(tab, Sculpture(ready_made("Dragon")), way)
  tab.click("Undo")
  expect_printout_of(tab, Sculpture(ready_made("Dog")), way)
}

fn printed_pixels(tab: BrowserTab) -> List<TestColor> {
  tab.set_printing(true)
  cards = List.filled_by(tab.count(css(".step")), i => card_canvas(i + 1))
  pixels = cards.flat_map(it => it.cross_section(tab, 6))
  tab.set_printing(false)
  pixels
}

test "whatever changes the plan, a printout at once is the same as one that's made later" {
  set_time_limit(5m)
  tab = open_with_steps_out_of_sight()
  var earlier = printed_pixels(tab)
  for change in [
    "Floppy", "Blue", "slider", "Undo", "Redo", "Open the Dragon", "another tab", "Surprise me",
  ] {
    tab.scroll_by(css("html"), 0.0, -100_000.0)
    match change {
      "slider" => tab.type("Neck length", "20")
      "another tab" => tab.store(:local, "settings", `{"doubles_bubbles":false}`)
      else => tab.click(change)
    }

    expect tab.bounding_boxes(css(".step"))[0].y > 720.0
    at_once = printed_pixels(tab)
    wait(1s)
    expect at_once == printed_pixels(tab) and at_once != earlier
    earlier = at_once
  }
}

// The words on the paper, and the place and size of each picture.
fn printout(tab: BrowserTab) -> (List<Text>, List<BoundingBox>) {
  tab.set_printing(true)
  paper = tab.bounding_box(css("html"))
  pictures = tab.bounding_boxes(css("canvas")).map(it => BoundingBox { ..it, y: it.y - paper.y })
  words = tab.texts(css("body"))
  expect tab.texts(css("dialog, [popover]")).is_empty()
  tab.set_printing(false)
  (words, pictures)
}

test "whatever is open over the page, in any window, the printout is the same and it stays open" {
  set_time_limit(120s)
  (width, height) = each((1280, 720), (390, 844), (844, 390))
  tab = open_tab("/")
  tab.resize(width, height)
  plain = printout(tab)
  for control in ["Keep it", "Enlarge step 9", "Next", "Next", "Done", "Twist along"] {
    tab.click(control)
    on_screen = tab.texts(css("dialog"))
    expect printout(tab) == plain
    expect tab.texts(css("dialog")) == on_screen
  }
}
