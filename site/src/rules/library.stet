// All the treks that are kept in this browser. Each has an entry of its own, under its id, and is
// saved apart from the others.
import json { Json }
import ./sample
import ./trek { Trek }

pub type Entry =
  | kept(position: Int, trek: Trek)
  // This has an older page's text, or none if it stands for a record that can't be read.
  | damaged(text: Text?)
  | deleted
  // Its key says that something has been done, and mustn't be done again.
  | mark

pub Entry is Json

// No key is ever removed.
pub data Library { entries: Map<Text, Entry> = Map() }

// The sample comes first, though it's only saved once it's changed, unless there's this mark.
pub const no_sample = "no sample"
const sample_id = "sample"

pub fn Library.of(take readable: Map<Text, Entry>, unreadable: [Text]) -> Library {
  for key in unreadable { readable[key] = :damaged(none) }
  Library { entries: readable }
}

// They're in the order that they were added.
pub fn Library.treks(self) -> List<Trek> {
  // Each one that's kept is listed, whatever the other entries are, and none that's deleted.
  claim every id, entry in @entries {
    if entry is :kept(_, trek) { result.has(Trek { ..trek, id }) }
  }

  claim every trek in result {
    @entries.get(trek.id) is some(:kept(_, _))
      or (trek.id == sample_id and not @entries.has(sample_id))
  }

  ids = @entries.keys().sorted_by(id => (@position(id), id[..]))
  kept = ids.filter_map(id => @kept(id))
  if @has_unsaved_sample() { [sample.everest(sample_id)] + kept } else { kept }
}

fn Library.has_unsaved_sample(self) -> Bool {
  not @entries.has(sample_id) and not @entries.has(no_sample)
}

fn Library.kept(self, id: Str) -> Trek? {
  if @entries.get(id) is some(:kept(_, trek)) { Trek { ..trek, id } } else { none }
}

// A new trek comes after all the others.
fn Library.position(self, id: Str) -> Int {
  if @entries.get(id) is some(:kept(position, _)) { return position }
  if id == sample_id and @has_unsaved_sample() { 0 } else { @entries.size + 1 }
}

// The trek with this id, or else the first. With every trek deleted, there's a blank one.
pub fn Library.open(self, id: Str) -> Trek {
  claim result.route.has_one_place_per_point()

  treks = @treks()
  var trek = treks.first_where(it => it.id == id) else treks.first() else Trek { id: @unused_id() }
  trek.route.unite_visits()
  trek
}

fn Library.unused_id(self) -> Text {
  claim not @entries.has(result)

  var number = 1
  while @entries.has("blank {number}") { number += 1 }
  "blank {number}"
}

// Saves a trek in place of the one with its id, or else at the end.
pub fn Library.put(edit self, trek: Trek) {
  require not @is_damaged(trek.id)
  claim @entries.get(trek.id) is some(:kept(_, saved)) and identical(saved, trek)
  claim every key, entry in old @entries {
    key == trek.id or identical(@entries.get(key), some(entry))
  }

  @entries[trek.id] = :kept(@position(trek.id), trek)
}

pub fn Library.remove(edit self, id: Str) {
  claim @entries.get(id) is some(:deleted)
  claim every key, entry in old @entries { key == id or identical(@entries.get(key), some(entry)) }

  @entries[id] = :deleted
}

pub fn Library.is_damaged(self, key: Str) -> Bool { @entries.get(key) is some(:damaged(_)) }

pub fn Library.damaged(self) -> List<Text> {
  claim every key, entry in @entries { result.has(key) == (entry is :damaged(_)) }

  @entries.keys().filter(key => @is_damaged(key)).sorted()
}

// One that has been put right since these keys were listed is left alone.
pub fn Library.discard(edit self, keys: [Text]) {
  claim every key, entry in old @entries {
    identical(
      @entries.get(key),
      some(if entry is :damaged(_) and keys.has(key) { Entry.deleted } else { entry }),
    )
  }

  for key in keys {
    if @is_damaged(key) { @entries[key] = :deleted }
  }
}
