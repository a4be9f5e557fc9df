// All the treks that are kept in this browser. Each has an entry of its own, under its id, and is
// saved apart from the others.
import json { Json }
import ./sample
import ./trek { Trek }

pub type Entry =
  | kept(position: Int, trek: Trek)
  // This has an older page's text, or none if it stands for a record that can't be read.
  | damaged(text: Text?)
  | deleted
  // Its key says that something has been done, and mustn't be done again.
  | mark

pub Entry is Json

// No key is ever removed.
pub data Library { entries: Map<Text, Entry> = Map() }

// The sample comes first, though it's only saved once it's changed, unless there's this mark.
pub const no_sample = "no sample"
const sample_id = "sample"

pub fn Library.of(take readable: Map<Text, Entry>, unreadable: [Text]) -> Library {
  for key in unreadable { readable[key] = :damaged(none) }
  Library { entries: readable }
}

// They're in the order that they were added.
pub fn Library.treks(self) -> List<Trek> {
  // Each one that's kept is listed, whatever the other entries are, and none that's deleted.
  claim every id, entry in @entries {
    if entry is :kept(_, trek) { result.has(Trek { ..trek, id }) }
  }

  claim every trek in result {
    @entries.get(trek.id) is some(:kept(_, _))
      or (trek.id == sample_id and not @entries.has(sample_id))
  }

  claim result.map(trek => trek.id) == @ids()

  @ids().map(id => @kept(id) else Trek { ..sample.everest(id), id })
}

fn Library.ids(self) -> List<Text> {
  claim every id: Text { result.has(id) == @is_listed(id) }
  claim every later in 0..result.size {
    every earlier in 0..later { @comes_before(result[earlier], result[later]) }
  }

  var ids = @entries.keys().filter(id => @entries[id] is :kept(_, _))
  if @has_unsaved_sample() { ids.push(sample_id) }
  ids.sorted_by(id => (@position(id), id[..]))
}

spec fn Library.is_listed(self, id: Str) -> Bool {
  @entries.get(id) is some(:kept(_, _)) or (id == sample_id and @has_unsaved_sample())
}

spec fn Library.comes_before(self, id: Str, other: Str) -> Bool {
  @position(id) < @position(other) or (@position(id) == @position(other) and id < other)
}

fn Library.has_unsaved_sample(self) -> Bool {
  not @entries.has(sample_id) and not @entries.has(no_sample)
}

fn Library.kept(self, id: Str) -> Trek? {
  if @entries.get(id) is some(:kept(_, trek)) { Trek { ..trek, id } } else { none }
}

fn Library.position(self, id: Str) -> Int {
  if @entries.get(id) is some(:kept(position, _)) { position } else { 0 }
}

// A new trek comes after all the others.
fn Library.position_to_save(self, id: Str) -> Int {
  claim if @is_listed(id) {
    result == @position(id)
  } else {
    every other: Text { @position(other) < result }
  }

  if @ids().has(id) { return @position(id) }
  var last = 0
  for other in @entries.keys() { last = max(last, @position(other)) }
  last + 1
}

// The trek with this id, or else the first. With every trek deleted, there's a blank one.
pub fn Library.open(self, id: Str) -> Trek {
  claim result.route.has_one_place_per_point()

  treks = @treks()
  var trek = treks.first_where(it => it.id == id) else treks.first() else Trek { id: @unused_id() }
  trek.route.unite_visits()
  trek
}

fn Library.unused_id(self) -> Text {
  claim not @entries.has(result)

  var number = 1
  while @entries.has("blank {number}") { number += 1 }
  "blank {number}"
}

// Saves a trek in place of the one with its id, or else at the end.
pub fn Library.put(edit self, trek: Trek) {
  require not @is_damaged(trek.id) and (trek.id != no_sample or @entries.has(no_sample))
  claim @entries.get(trek.id) is some(:kept(_, saved)) and identical(saved, trek)
  claim every key, entry in old @entries {
    key == trek.id or identical(@entries.get(key), some(entry))
  }

  // The list keeps its order.
  spec listed = (old self).treks().map(it => it.id)
  claim @treks().map(it => it.id) == if listed.has(trek.id) { listed } else { listed + [trek.id] }

  spec before = self
  @entries[trek.id] = :kept(@position_to_save(trek.id), trek)
  spec wanted = if before.is_listed(trek.id) { before.ids() } else { before.ids() + [trek.id] }
  proof same_members_sorted(@ids(), wanted, (a, b) => @comes_before(a, b))
}

pub fn Library.remove(edit self, id: Str) {
  claim @entries.get(id) is some(:deleted)
  claim every key, entry in old @entries { key == id or identical(@entries.get(key), some(entry)) }

  @entries[id] = :deleted
}

pub fn Library.is_damaged(self, key: Str) -> Bool { @entries.get(key) is some(:damaged(_)) }

pub fn Library.damaged(self) -> List<Text> {
  claim every key, entry in @entries { result.has(key) == (entry is :damaged(_)) }

  @entries.keys().filter(key => @is_damaged(key)).sorted()
}

// One that has been put right since these keys were listed is left alone.
pub fn Library.discard(edit self, keys: [Text]) {
  claim every key, entry in old @entries {
    identical(
      @entries.get(key),
      some(if entry is :damaged(_) and keys.has(key) { Entry.deleted } else { entry }),
    )
  }

  for key in keys {
    if @is_damaged(key) { @entries[key] = :deleted }
  }
}
