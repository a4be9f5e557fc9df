// Brings across what an older version of the page has kept, which is all of its treks in one text.
// That text is left as it is, and read at every start, since a tab with that page may still be
// open.
import crc
import json { Json }
import ./library { Library, no_sample }
import ./trek { Trek }

pub data OldLibrary { treks: List<Trek> = [] }
pub OldLibrary is Json { is_saved = true }

const trek_start = `{"id":`

type Found = readable(Trek) | damaged(Text)

// `set_aside` is text that the older page itself couldn't read.
pub fn bring_across(edit library: Library, kept: Str?, set_aside: Str? = none) {
  // Whatever is here already is newer, and that includes a deletion.
  claim every key, entry in old library.entries { identical(library.entries.get(key), some(entry)) }

  var all = List<Found>()
  if kept is some(text) {
    all = treks_in(text) catch _ { still_whole(text) + [Found.damaged(text)] }
    if all.is_empty() or all.any(it => it is :readable(_)) {
      _ = library.entries.get_or_insert(no_sample, :mark)
    }
  }

  if set_aside is some(text) { all.push(:damaged(text)) }
  var sums = List<u32>()
  for found in all {
    sum = checksum(found)
    key = "older {sum} {sums.count(earlier => earlier == sum)}"
    sums.push(sum)
    if library.entries.has(key) { continue }
    match found {
      :readable(trek) => add(edit library, trek, key)
      :damaged(text) => library.entries[key] = :damaged(text)
    }
  }
}

// Fails if the text can't be told apart into treks.
fn treks_in(text: Str) -> List<Found> {
  // What's wrong inside a trek is that trek's alone, so this doesn't look inside them.
  whole = json.parse_with(text, json.Options { max_depth: 2, keep_deeper_raw: true })
  whole.at("treks").list(f: item => {
    written = item.raw()
    if json.try_decode<Trek>(written.text()) is some(trek) {
      Found.readable(trek)
    } else {
      :damaged(written.text())
    }
  })
}

// Text that's no longer JSON may still have whole treks in it. The older page began each one with
// its id, and those characters can't come inside one.
fn still_whole(text: Str) -> List<Found> {
  var whole = List<Found>()
  for piece in text.split_text(trek_start).list()[1..] {
    rest = piece.strip_suffix(",") else piece.strip_suffix("]}") else piece
    if json.try_decode<Trek>(trek_start + rest) is some(trek) { whole.push(:readable(trek)) }
  }

  whole
}

fn checksum(found: Found) -> u32 {
  match found {
    :readable(trek) => crc.crc32(0, json.encode(trek))
    :damaged(text) => crc.crc32(0, text)
  }
}

// `key` stands for this version of the trek, and is used up so that it only comes across once.
fn add(edit library: Library, trek: Trek, key: Str) {
  match copy library.entries.get(trek.id) {
    none => library.put(trek)
    some(:deleted) => {}

    // There's no telling which of two versions is wanted, so both are kept.
    else => library.put(Trek { ..trek, id: key })
  }

  _ = library.entries.get_or_insert(key, :mark)
}
