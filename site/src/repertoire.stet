// The creatures that the entertainer has kept, in her browser.
import json { Json }
import storage
import widgets/toasts
import ./design { Design }
import ./zoo

// An entry holds a design's code, so one that this version can't read doesn't spoil the rest.
data Entry is Json { name: Text, code: Text }
data Kept is Json { entries: List<Entry> = [] }

live saved = storage.slot("repertoire", Kept {})

pub live designs =
  @saved.value.entries.filter_map(entry => design.from_code(entry.code)?.named(entry.name))

pub live damage_notice = notice_for(@saved.is_unreadable, @saved.value.entries.size - @designs.size)

fn notice_for(is_all_unreadable: Bool, unreadable: Int) -> Text? {
  if is_all_unreadable { return "Your repertoire couldn't be read." }
  if unreadable == 0 { return none }
  "{unreadable.with_noun("creature", "creatures")} in your repertoire couldn't be read."
}

fn entry_for(kept: Design) -> Entry { Entry { name: kept.given_name.trim(), code: kept.code() } }

// After a failed save, the list has entries that won't outlast this visit.
pub fn has(kept: Design) -> Bool {
  not @saved.has_failed and @saved.value.entries.has(entry_for(kept))
}

pub fn keep(kept: Design) {
  insert(entry_for(kept), 0)
  if not @saved.has_failed {
    toasts.show("The {zoo.name_of(kept)} is in your repertoire.", kind: :success)
  }
}

pub action remove(kept: Design) {
  overlap if running

  entry = entry_for(kept)
  position = @saved.value.entries.find(entry) else return
  @saved.change(it => it.entries.retain(other => other != entry))
  if await toasts.show_with_button("Removed the {zoo.name_of(kept)}.", "Put it back") {
    insert(entry, position)
  }
}

fn insert(entry: Entry, position: Int) {
  @saved.change(it => {
    if not it.entries.has(entry) {
      it.entries.insert(min(position, it.entries.size), copy entry)
    }
  })
}
