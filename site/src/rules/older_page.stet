// Brings across what an older version of the page has kept, which is all of its treks in one text.
// That text is left as it is, and read at every start, since a tab with that page may still be
// open.
import crc
import json { Json }
import ./library { Library, no_sample }
import ./trek { Trek }

pub data OldLibrary { treks: List<Trek> = [] }
pub OldLibrary is Json { is_saved = true }

pub fn bring_across(edit library: Library, text: Str) {
  // Whatever is here already is newer, and that includes a deletion.
  claim every key, entry in old library.entries { identical(library.entries.get(key), some(entry)) }

  found = json.try_decode<OldLibrary>(text) else return
  _ = library.entries.get_or_insert(no_sample, :mark)
  var sums = List<u32>()
  for trek in found.treks {
    sum = crc.crc32(0, json.encode(trek))
    key = "older {sum} {sums.count(earlier => earlier == sum)}"
    sums.push(sum)
    if not library.entries.has(key) { add(edit library, trek, key) }
  }
}

// `key` stands for this version of the trek, and is used up so that it only comes across once.
fn add(edit library: Library, trek: Trek, key: Str) {
  match copy library.entries.get(trek.id) {
    none => library.put(trek)
    some(:deleted) => {}

    // There's no telling which of two versions is wanted, so both are kept.
    else => library.put(Trek { ..trek, id: key })
  }

  _ = library.entries.get_or_insert(key, :mark)
}
