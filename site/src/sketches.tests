import test_tabs { BrowserTab, css, open_tab, wait }
import ./guide
import ./pixels { Canvas }
import ./sculpture { Sculpture }
import ./zoo

with test_tabs

fn open_with_steps_out_of_sight() -> BrowserTab {
  tab = open_tab("/")
  tab.resize(1280, 720)
  wait(1s)
  expect tab.bounding_boxes(css(".step"))[0].y > 720.0
  tab
}

fn card(number: Int) -> Canvas {
  Canvas { selector: "[aria-label='Enlarge step {number}'] canvas", frame, border: 1.0 }
}

// No time passes before the pictures are read.
fn expect_printout_of(tab: BrowserTab, model: Sculpture) {
  tab.set_printing(true)
  for instruction in guide.instructions_for(model.plan) {
    picture = diagram.of_step(model, instruction, frame)
    expect card(instruction.number).expect_bubbles(tab, picture) == 1
  }

  tab.set_printing(false)
}

test "a printout straight after opening the Dragon has its pictures, and after Undo the Dog's" {
  set_time_limit(120s)
  tab = open_with_steps_out_of_sight()
  tab.click("Open the Dragon")
  expect_printout_of(tab, Sculpture(zoo.animals[1].design))
  tab.click("Undo")
  expect_printout_of(tab, Sculpture(zoo.animals[0].design))
}
