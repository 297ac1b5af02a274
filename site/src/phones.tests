// The page as a whole, in small windows.
import test_tabs { BrowserTab, css, open_tab }

with test_tabs

test "the page fits a phone, even with a long name" {
  set_time_limit(120s)
  tab = open_tab("/")
  tab.resize(360, 740)
  tab.click("Open the Dragon")
  tab.type("Name", "W".repeat(40))
  tab.click("Keep it")
  expect not tab.overflows_horizontally(css("html"))
  expect not tab.bounding_box("Name").overlaps(tab.bounding_box(css(".tally")))
}

test "on a phone, a color that's reached by the keyboard isn't under the portrait" {
  set_time_limit(120s)
  tab = open_tab("/")
  tab.resize(390, 700)
  teal = css(".swatch[aria-label=Teal]")
  tab.focus("Tail length")
  while not tab.is_focused(teal) { tab.press("shift+tab") }

  expect not tab.bounding_box(teal).overlaps(tab.bounding_box(css(".stage")))
}

// The parts' panel can be taller than the room that's left, so this looks at a control's top.
fn expect_focus_in_sight(tab: BrowserTab, height: Int) {
  (focused, stage) = (tab.bounding_box(css(":focus")), tab.bounding_box(css(".stage")))
  expect max(0.0, stage.y + stage.height) <= focused.y + 1.0 and focused.y < F64(height)
}

test "in a narrow window, every control below the portrait is in sight while it has the focus" {
  set_time_limit(120s)
  (width, height) = each((320, 640), (600, 620))
  tab = open_tab("/")
  tab.resize(width, height)
  tab.focus("Twist along")
  for (key, last) in [("tab", "Copy link"), ("shift+tab", "Open the Dog")] {
    while not tab.is_focused(last) {
      tab.press(key)
      expect_focus_in_sight(tab, height)
    }
  }
}
