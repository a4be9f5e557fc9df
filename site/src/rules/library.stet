// All the treks that are kept in this browser. Each has an entry of its own, under its id, and is
// saved apart from the others.
import json { Json }
import ./sample
import ./trek { Trek }

// A `mark` holds nothing. Its key says that something has been done, and mustn't be done again.
pub type Entry = kept(position: Int, trek: Trek) | deleted | mark
pub Entry is Json

// No key is ever removed.
pub data Library { entries: Map<Text, Entry> = Map() }

// The sample comes first, though it's only saved once it's changed, unless there's this mark.
pub const no_sample = "no sample"
const sample_id = "sample"

// They're in the order that they were added.
pub fn Library.treks(self) -> List<Trek> {
  var kept = List<(Int, Trek)>()
  if not @entries.has(sample_id) and not @entries.has(no_sample) {
    kept.push((0, sample.everest(sample_id)))
  }

  for id, entry in @entries {
    if entry is :kept(position, trek) { kept.push((position, Trek { ..trek, id })) }
  }

  kept.sorted_by(((position, trek)) => (position, trek.id[..])).map(((_, trek)) => trek)
}

// The trek with this id, or else the first. With every trek deleted, there's a blank one.
pub fn Library.open(self, id: Str) -> Trek {
  claim result.route.has_one_place_per_point()

  treks = @treks()
  var trek = treks.first_where(it => it.id == id) else treks.first() else Trek { id: @unused_id() }
  trek.route.unite_visits()
  trek
}

fn Library.unused_id(self) -> Text {
  claim not @entries.has(result)

  var number = 1
  while @entries.has("blank {number}") { number += 1 }
  "blank {number}"
}

// Saves a trek in place of the one with its id, or else at the end.
pub fn Library.put(edit self, trek: Trek) {
  claim @entries.get(trek.id) is some(:kept(_, saved)) and identical(saved, trek)
  claim every key, entry in old @entries {
    key == trek.id or identical(@entries.get(key), some(entry))
  }

  position = match @entries.get(trek.id) {
    some(:kept(at, _)) => at
    else => if trek.id == sample_id and not @entries.has(no_sample) { 0 } else { @entries.size + 1 }
  }

  @entries[trek.id] = :kept(position, trek)
}

pub fn Library.remove(edit self, id: Str) {
  claim @entries.get(id) is some(:deleted)
  claim every key, entry in old @entries { key == id or identical(@entries.get(key), some(entry)) }

  @entries[id] = :deleted
}
