// The creatures that the entertainer has kept, in her browser.
import format { AsWritten, Levels, Reader }
import json { Json, RawJson }
import storage
import widgets/toasts
import ./design { Design }
import ./links
import ./zoo

data SavedCreature { name: Text, code: Text }
SavedCreature is Json { is_saved = true }

fn SavedCreature.new(design: Design) -> SavedCreature {
  SavedCreature { name: design.given_name.trim(), code: links.code_for(design) }
}

// A place in the saved list, which may or may not hold a creature. Any JSON reads as an entry, and
// is saved again as it was written. So one that this version can't make sense of doesn't spoil the
// rest, and isn't lost.
data Entry { written: RawJson, creature: SavedCreature? }
Entry is AsWritten

Entry is Json {
  fn get_from<I: Reader of json.In>(edit input: I, depth: Levels) -> Entry? {
    written = try Json.get_from<RawJson>(edit input, depth)
    Entry { written, creature: json.try_decode<SavedCreature>(written.text()) }
  }

  fn put_to(self, edit out: json.Out, depth: Levels) { Json.put_to(@written, edit out, depth) }
}

// An entry is known by its name and its code, however it was written.
fn Entry.holds(self, creature: SavedCreature) -> Bool { @creature == creature }

data SavedList is Json { entries: List<Entry> = [] }

fn SavedList.position_of(self, creature: SavedCreature) -> Int? {
  @entries.find_where(entry => entry.holds(creature))
}

live saved = storage.slot("repertoire", SavedList {})

pub live designs = @saved.value.entries.filter_map(entry => {
  creature = try entry.creature
  links.from_code(creature.code)?.named(creature.name)
})

pub live damage_notice = notice_for(@saved.is_unreadable, @saved.value.entries.size - @designs.size)

fn notice_for(is_all_unreadable: Bool, unreadable: Int) -> Text? {
  if is_all_unreadable { return "Your repertoire couldn't be read." }
  if unreadable == 0 { return none }
  "{unreadable.with_noun("creature", "creatures")} in your repertoire couldn't be read."
}

// After a failed save, the list has entries that won't outlast this visit.
pub fn has(design: Design) -> Bool {
  not @saved.has_failed and @saved.value.position_of(SavedCreature(design)) is not none
}

pub fn keep(design: Design) {
  creature = SavedCreature(design)
  insert(creature, json.encode_raw(creature), 0)
  if not @saved.has_failed {
    toasts.show("The {zoo.name_of(design)} is in your repertoire.", kind: :success)
  }
}

pub action remove(design: Design) {
  overlap if running

  creature = SavedCreature(design)
  position = @saved.value.position_of(creature) else return
  written = @saved.value.entries[position].written
  @saved.change(it => it.entries.retain(entry => not entry.holds(creature)))
  if await toasts.show_with_button("Removed the {zoo.name_of(design)}.", "Put it back") {
    insert(creature, written, position)
  }
}

// Does nothing if the creature is there already.
fn insert(creature: SavedCreature, written: RawJson, position: Int) {
  @saved.change(it => {
    if it.position_of(creature) is none {
      it.entries.insert(min(position, it.entries.size), Entry { written, creature })
    }
  })
}
