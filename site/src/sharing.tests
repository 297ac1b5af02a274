import test_tabs { BrowserTab, css, open_tab, wait }
import ./links { code_for }
import ./specimens { dog_code, ready_made }
import ./visitor { heading, open_animal }

with test_tabs

test "a copied link opens the same creature in someone else's browser" {
  set_time_limit(120s)
  tab = open_animal("Elephant")
  tab.type("Name", "Salt & Pepper #2")
  tab.type("Face length", "40")
  tab.click("Copy link")
  (_, query) = (tab.copied() else "").cut('?')

  friend = open_tab("/?{query else ""}", browser: "friend")
  expect heading(friend) == "How to twist the Salt & Pepper #2"
  expect friend.texts(css(".step h4")) == tab.texts(css(".step h4"))
  expect friend.value("Face length") == "40" and friend.is_disabled("Undo")
}

test "a reload keeps the creature" {
  set_time_limit(120s)
  tab = open_tab("/")
  tab.type("Legs length", "30")
  wait(1s)
  tab.reload()
  expect tab.value("Legs length") == "30"
}

test "a reload straight after a change keeps it" {
  tab = open_tab("/")
  tab.type("Legs length", "30")
  tab.reload()
  expect tab.value("Legs length") == "30"
}

fn creature_on(tab: BrowserTab) -> List<Text> { tab.texts(css(".recipe h2, .supplies, .step h4")) }

test "whichever control makes a change, the address has it at once" {
  set_time_limit(120s)
  tab = open_tab("/")
  for control in ["Floppy", "Blue", "Name", "Surprise me", "Undo", "Redo", "Open the Giraffe"] {
    wait(1s)
    before = creature_on(tab)
    if control == "Name" { tab.type(control, "Rex") } else { tab.click(control) }
    expect creature_on(tab) != before
    other = open_tab(tab.address())
    expect creature_on(other) == creature_on(tab)
    other.close()
  }
}

test "a long run of changes waits for a pause, since browsers limit how often the address changes" {
  set_time_limit(120s)
  tab = open_tab("/")
  (first, second) = ("a".repeat(40), "b".repeat(40))
  tab.type("Name", first)
  expect tab.address().ends_with("&name={first}")
  tab.type("Name", second)
  expect not tab.address().ends_with("&name={second}")
  wait(200ms)
  expect tab.address().ends_with("&name={second}")

  wait(30s)
  tab.type("Name", "Rex")
  expect tab.address().ends_with("&name=Rex")
}

test "a damaged link says so, and opens the dog" {
  tab = open_tab("/?animal=snout-999-pink")
  expect tab.is_visible("That link's creature couldn't be read, so here's a dog.")
  expect heading(tab) == "How to twist the Dog"
}

const dragon_link = "/?animal={code_for(ready_made("Dragon"))}"

test "a link that has picked up a full stop stays in the address bar, where it can be mended" {
  tab = open_tab("{dragon_link}.")
  wait(1s)
  expect tab.address() == "{dragon_link}."
}

test "whatever address is opened, it's left alone until she changes the creature" {
  set_time_limit(120s)
  address = each(
    "/",
    "/?name=Rex",
    "/?animal=&name=Rex",
    "/?animal=three_heads-9-red&name=Hydra",
    dragon_link.first_bytes(80),
    "{dragon_link}&name=Puff&from=Ann",
  )
  tab = open_tab(address)
  tab.click("Add a balloon")
  wait(1s)
  expect tab.address() == address

  tab.click("Open the Giraffe")
  wait(1s)
  expect tab.address() == "/?animal={code_for(ready_made("Giraffe"))}"
}

// Chromium encodes a picture in real time, which the test's clock can outrun. So this is bounded by
// the test's own time limit.
fn click_save(tab: BrowserTab) {
  before = tab.downloads().size
  tab.click("Save picture")
  while tab.downloads().size == before { wait(10ms) }

  expect tab.downloads().size == before + 1
}

test "the saved picture is a PNG that's named after the creature" {
  set_time_limit(120s)
  tab = open_tab("/")
  click_save(tab)
  file = tab.downloads()[0]
  expect file.name == "Dog.png" and file.body[1..4] == "PNG".bytes

  // An empty picture of this size would take much less.
  expect file.body.size > 150_000
}

test "a printout has the portrait and the steps, without the controls" {
  tab = open_tab("/")
  expect tab.is_visible("Surprise me") and tab.is_visible("Proportions")
  tab.set_printing(true)
  expect tab.is_visible(css("#portrait")) and tab.is_visible("Snout")
  expect not tab.is_visible("Surprise me") and not tab.is_visible("Proportions")
}

test "the saved picture is of the creature that's open" {
  set_time_limit(120s)
  tab = open_tab("/")
  for name in ["Dog", "Dragon", "Dog"] {
    tab.click("Open the {name}")
    click_save(tab)
  }

  [dog, dragon, dog_again] = tab.downloads() else panic("a picture is missing")
  expect dragon.name == "Dragon.png" and dragon.body != dog.body and dog_again.body == dog.body
}

test "the saved picture turns with the portrait, until that's turned back" {
  set_time_limit(120s)
  tab = open_tab(dragon_link)
  click_save(tab)
  for _ in 0..6 { tab.press_in(css(".turntable"), "right") }
  click_save(tab)
  tab.click("Turn it back")
  click_save(tab)

  [first, turned, turned_back] = tab.downloads() else panic("a picture is missing")
  expect turned.body != first.body and turned_back.body == first.body
}

test "Copy link replaces a link that can't be read with the Dog's" {
  set_time_limit(120s)
  tab = open_tab("/?animal=three_heads-9-red")
  tab.click("Copy link")
  expect tab.address() == "/?animal={dog_code}" and tab.is_visible("The link is copied.")
}
