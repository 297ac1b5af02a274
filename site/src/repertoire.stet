// The creatures that the entertainer has kept, in her browser.
import format { AsWritten, Levels, Reader }
import json { Json, RawJson }
import storage
import widgets/toasts
import ./design { Design }
import ./links
import ./zoo

data Record { name: Text, code: Text }
Record is Json { is_saved = true }

// Any JSON reads as an entry, and is saved again as it was written. So one that this version can't
// make sense of doesn't spoil the rest, and isn't lost.
data Entry { written: RawJson, record: Record? }
Entry is AsWritten

Entry is Json {
  fn get_from<I: Reader of json.In>(edit input: I, depth: Levels) -> Entry? {
    written = try Json.get_from<RawJson>(edit input, depth)
    Entry { written, record: json.try_decode<Record>(written.text()) }
  }

  fn put_to(self, edit out: json.Out, depth: Levels) { Json.put_to(@written, edit out, depth) }
}

data Kept is Json { entries: List<Entry> = [] }

live saved = storage.slot("repertoire", Kept {})

pub live designs = @saved.value.entries.filter_map(entry => {
  record = try entry.record
  links.from_code(record.code)?.named(record.name)
})

pub live damage_notice = notice_for(@saved.is_unreadable, @saved.value.entries.size - @designs.size)

fn notice_for(is_all_unreadable: Bool, unreadable: Int) -> Text? {
  if is_all_unreadable { return "Your repertoire couldn't be read." }
  if unreadable == 0 { return none }
  "{unreadable.with_noun("creature", "creatures")} in your repertoire couldn't be read."
}

fn record_for(kept: Design) -> Record {
  Record { name: kept.given_name.trim(), code: links.code_for(kept) }
}

// After a failed save, the list has entries that won't outlast this visit.
pub fn has(kept: Design) -> Bool {
  record = record_for(kept)
  not @saved.has_failed and @saved.value.entries.any(entry => entry.record == record)
}

pub fn keep(kept: Design) {
  record = record_for(kept)
  insert(Entry { written: json.encode_raw(record), record }, 0)
  if not @saved.has_failed {
    toasts.show("The {zoo.name_of(kept)} is in your repertoire.", kind: :success)
  }
}

pub action remove(kept: Design) {
  overlap if running

  record = record_for(kept)
  position = @saved.value.entries.find_where(other => other.record == record) else return
  entry = @saved.value.entries[position]
  @saved.change(it => it.entries.retain(other => other.record != record))
  if await toasts.show_with_button("Removed the {zoo.name_of(kept)}.", "Put it back") {
    insert(entry, position)
  }
}

fn insert(entry: Entry, position: Int) {
  @saved.change(it => {
    if not it.entries.any(other => other.record == entry.record) {
      it.entries.insert(min(position, it.entries.size), copy entry)
    }
  })
}
