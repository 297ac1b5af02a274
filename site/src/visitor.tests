// What the page tests share: ways to work the controls, and to read back what the page says.
import test_tabs { BrowserTab, css, open_tab, role }
import ./parts { Part }

pub fn open_animal(name: Str) -> BrowserTab {
  tab = open_tab("/")
  tab.click("Open the {name}")
  tab
}

pub fn click_all(tab: BrowserTab, controls: [Text]) {
  for control in controls { tab.click(control) }
}

pub fn open_part(tab: BrowserTab, part: Part) { tab.click(role(:tab, part.label)) }

pub fn heading(tab: BrowserTab) -> Text { tab.texts(css(".recipe h2")).join("") }

pub fn tally(tab: BrowserTab) -> Text { tab.texts(css(".tally")).join("") }

// The sentence about doubling, and then any about her choices.
pub fn verdicts(tab: BrowserTab) -> List<Text> { tab.texts(css(".verdict, .choices-verdict p")) }
