import test_tabs { BrowserTab, css, open_blank_tab, open_tab, wait }
import ./links { code_for }
import ./specimens { dog_code }
import ./visitor { click_all, heading }

with test_tabs

fn names(tab: BrowserTab) -> List<Text> { tab.texts(css(".repertoire .tile")) }

fn keep_as(tab: BrowserTab, name: Str) {
  tab.type("Name", name)
  tab.click("Keep it")
}

test "a kept creature comes back in a later visit, and can't be kept twice" {
  set_time_limit(120s)
  tab = open_tab("/")
  tab.type("Neck length", "31")
  keep_as(tab, "Stretch ")
  expect tab.is_disabled("Kept") and tab.is_visible("The Stretch is in your repertoire.")

  tab.visit("/")
  expect tab.value("Neck length") == "9" and names(tab) == ["Stretch"]
  tab.click("Open the Stretch")
  expect tab.value("Neck length") == "31" and tab.is_disabled("Kept")
}

test "a removed creature can be put back where it was" {
  tab = open_tab("/")
  for name in ["Ann", "Bo", "Cy"] { keep_as(tab, name) }
  tab.click("Remove the Bo")
  expect names(tab) == ["Cy", "Ann"]
  tab.click("Put it back")
  expect names(tab) == ["Cy", "Bo", "Ann"]
}

test "Undo doesn't put back a removed creature, and Put it back goes after 10 seconds" {
  set_time_limit(120s)
  tab = open_tab("/")
  click_all(tab, ["Keep it", "Open the Dragon", "Remove the Dog", "Undo"])
  expect heading(tab) == "How to twist the Dog" and names(tab).is_empty()
  wait(9s)
  expect tab.is_visible("Put it back")
  wait(2s)
  expect not tab.is_visible("Put it back") and names(tab).is_empty()
}

test "putting back a creature that has been kept again doesn't repeat it" {
  tab = open_tab("/")
  keep_as(tab, "Ann")
  tab.click("Remove the Ann")
  tab.click("Keep it")
  tab.click("Put it back")
  expect names(tab) == ["Ann"]
}

test "two tabs add to one repertoire, and leave alone an entry that they can't read" {
  set_time_limit(120s)
  (one, other) = (open_tab("/"), open_tab("/"))
  one.store(:local, "repertoire", `{"entries":[{"name":"Hydra","code":"three_heads"}]}`)
  keep_as(one, "Ann")
  keep_as(other, "Bo")
  expect names(one) == ["Bo", "Ann"]
  expect (one.stored(:local, "repertoire") else "").contains("three_heads")
}

test "a creature isn't said to be kept when the browser has no room" {
  tab = open_tab("/")
  tab.set_storage_full(true)
  keep_as(tab, "Ann")
  expect not tab.is_visible("The Ann is in your repertoire.")
  expect tab.is_enabled("Keep it")
}

const all_unread = "Your repertoire couldn't be read."
const one_unread = "1 creature in your repertoire couldn't be read."

fn notices(tab: BrowserTab) -> List<Text> { tab.texts(css(".repertoire .alert")) }

test "a repertoire that's cut short says so until a new one is begun, and its text is set aside" {
  set_time_limit(120s)
  tab = open_tab("/")
  expect notices(tab).is_empty()
  damaged = `{"entries":[{"name":"Rex","code":"snout-10-pi`
  tab.store(:local, "repertoire", damaged)
  tab.reload()
  expect notices(tab) == [all_unread] and tab.stored(:local, "repertoire") == damaged

  tab.set_printing(true)
  expect notices(tab).is_empty()
  tab.set_printing(false)

  keep_as(tab, "Ann")
  expect names(tab) == ["Ann"] and notices(tab).is_empty()
  expect tab.stored(:local, "repertoire.unread") == damaged
}

const good_entry = json.encode(SavedCreature { name: "Rex", code: code_for(Design(:red)) })
const bad_entry = `{"name":"Hydra","code":"three_heads"}`

fn text_of(entries: [Text]) -> Text { `{"entries":[` + entries.join(",") + `]}` }

test "a creature that can't be read is counted, also after another is kept" {
  set_time_limit(120s)
  tab = open_tab("/")
  tab.store(:local, "repertoire", text_of([good_entry, bad_entry]))
  tab.reload()
  expect names(tab) == ["Rex"] and notices(tab) == [one_unread]
  keep_as(tab, "Ann")
  expect names(tab) == ["Ann", "Rex"] and notices(tab) == [one_unread]
}

test "wherever the saved text is cut, the page says so until it's whole again" {
  set_time_limit(5m)
  tab = open_tab("/")
  whole = text_of([good_entry, bad_entry])
  for size in 0..whole.size {
    tab.store(:local, "repertoire", whole.first_bytes(size))
    expect notices(tab) == [all_unread]
  }

  tab.store(:local, "repertoire", text_of([good_entry]))
  expect names(tab) == ["Rex"] and notices(tab).is_empty()
}

test "whichever of three entries are damaged, each is either shown or counted" {
  set_time_limit(120s)
  tab = open_tab("/")
  for damaged in u8(0)..8 {
    var entries = List<Text>(), readable = List<Text>()
    for i, name in ["Ann", "Bo", "Cy"] {
      is_damaged = ((damaged >> i) & 1) == 1
      entries.push(if is_damaged { bad_entry } else { good_entry.replace("Rex", name) })
      if not is_damaged { readable.push(name) }
    }

    tab.store(:local, "repertoire", text_of(entries))
    expect names(tab) == readable
    match 3 - readable.size {
      0 => expect notices(tab).is_empty()
      1 => expect notices(tab) == [one_unread]
      count => expect notices(tab) == ["{count} creatures in your repertoire couldn't be read."]
    }
  }
}

test "a save that fails leaves the damaged text, and the notice about it" {
  set_time_limit(120s)
  tab = open_tab("/")
  tab.store(:local, "repertoire", `{"entries":[{"na`)
  tab.set_storage_full(true)
  keep_as(tab, "Ann")
  expect tab.stored(:local, "repertoire") == `{"entries":[{"na` and notices(tab) == [all_unread]
}

fn open_with(saved: Str) -> BrowserTab {
  tab = open_blank_tab()
  tab.store(:local, "repertoire", saved.replace("DOG", dog_code))
  tab.visit("/")
  tab
}

test "an entry with no name hides no other, and stays saved while others come and go" {
  set_time_limit(120s)
  tab = open_with(`{"entries":[{"code":"x"},{"name":"Rex","code":"DOG"}]}`)
  expect names(tab) == ["Rex"] and notices(tab) == [one_unread]

  click_all(tab, ["Open the Dragon", "Keep it", "Remove the Rex"])
  tab.reload()
  expect names(tab) == ["Dragon"] and notices(tab) == [one_unread]
  expect (tab.stored(:local, "repertoire") else "").ends_with(`,{"code":"x"}]}`)
  expect tab.stored_keys(:local) == ["repertoire"]
}

test "a null and a name that isn't text are counted, but a list that isn't one can't be read" {
  set_time_limit(120s)
  tab = open_with(`{"entries":[null,{"name":7,"code":"DOG"},{"name":"Rex","code":"DOG"}]}`)
  expect names(tab) == ["Rex"]
  expect notices(tab) == ["2 creatures in your repertoire couldn't be read."]

  tab.store(:local, "repertoire", `{"entries":7}`)
  tab.reload()
  expect names(tab).is_empty() and notices(tab) == [all_unread]
}

// What a saved list might hold. `stray` is any JSON at all.
type Drawn =
  | creature
  | stray(json.Sample)
  | with_name(json.Sample)
  | with_code(json.Sample)
  | cut_code(size: u8)
  | only_name
  | only_code

fn Drawn.text(self, name: Str) -> Text {
  match self {
    :creature => json.fill(`{"name":?,"code":?}`, name, dog_code)
    :stray(value) => value.tree().json()
    :with_name(value) => json.fill(`{"name":?,"code":?}`, non_text(value), dog_code)
    :with_code(value) => json.fill(`{"name":?,"code":?}`, name, non_text(value))
    :cut_code(size) =>
      json.fill(`{"code":?,"name":?,"stars":4.50}`, dog_code[..Int(size) % dog_code.size], name)
    :only_name => json.fill(`{"name":?}`, name)
    :only_code => json.fill(`{"code":?}`, dog_code)
  }
}

fn non_text(value: json.Sample) -> json.Tree {
  tree = value.tree()
  if tree is :text(_) { :list([tree]) } else { tree }
}

fn expect_repertoire(tab: BrowserTab, entries: [Text], shown: [Text]) {
  expect names(tab) == shown
  expect notices(tab) == match entries.size - shown.size {
    0 => []
    1 => [one_unread]
    count => ["{count} creatures in your repertoire couldn't be read."]
  }

  expect tab.stored(:local, "repertoire") == text_of(entries)
  expect tab.stored_keys(:local) == ["repertoire"]
}

type ShortList = List<Drawn> where it.size <= 5

test "whatever the list holds, each entry is shown or counted, and none is lost" (
  drawn: ShortList,
) {
  set_time_limit(5m)
  var entries = List<Text>(), shown = List<Text>()
  for i, it in drawn {
    entries.push(it.text("Rex {i}"))
    if it is :creature { shown.push("Rex {i}") }
  }

  tab = open_tab("/")
  tab.store(:local, "repertoire", text_of(entries))
  expect_repertoire(tab, entries, shown)

  tab.click("Keep it")
  entries.insert(0, Drawn.creature.text(""))
  shown.insert(0, "Dog")
  expect_repertoire(tab, entries, shown)

  last = drawn.find_last_where(it => it is :creature) else return
  tab.click("Remove the Rex {last}")
  expect_repertoire(tab, entries[..last + 1] + entries[last + 2..], shown[..shown.size - 1])
  tab.click("Put it back")
  expect_repertoire(tab, entries, shown)
}

test "an entry that's very deep, repeats a member or has an odd value hides no other" {
  set_time_limit(120s)
  entries: List<Text> = [
    "[".repeat(20_000) + "]".repeat(20_000),
    `{"name":"Bo","name":7,"code":"DOG"}`.replace("DOG", dog_code),
    `{"name":null,"code":"DOG"}`.replace("DOG", dog_code),
    good_entry,
    `"\ud83c"`,
    "1e999",
  ]
  tab = open_with(text_of(entries))
  expect_repertoire(tab, entries, ["Rex"])
  tab.click("Remove the Rex")
  expect_repertoire(tab, entries.filter(it => it != good_entry), [])
}
