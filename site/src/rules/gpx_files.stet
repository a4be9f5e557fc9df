// Decides which of the GPX files that were chosen together count, and in what order.
import extra/text_order
import ./gpx { Fix, Gpx }

pub data ChosenFile { name: Text, bytes: List<u8> }
pub data ReadFile { name: Text, gpx: Gpx, first_time: Moment? }

// A file that has the same track as another.
pub data CopiedFile { name: Text, original: Text }

pub data Refusal { reason: Text }

// Returns the files that count, in the order that they were walked, and then the copies. If one
// can't be used, they're all refused.
pub fn sort_out(chosen: [ChosenFile]) -> (List<ReadFile>, List<CopiedFile>) fails Refusal {
  (originals, copies) = without_copies(chosen.map(file => read(file)))
  (in_order(originals), copies)
}

fn read(file: ChosenFile) -> ReadFile fails Refusal {
  name = file.name
  found = gpx.read(file.bytes) catch fault {
    fail Refusal {
      reason: match fault {
        :broken(why) => "{name} is broken: {why}."
        :impossible_position(latitude, longitude) =>
          "{name} has an impossible position: latitude “{latitude}”, longitude “{longitude}”."
      },
    }
  }

  if found.tracks.is_empty() { fail Refusal { reason: "{name} has no track or route." } }
  first_time = found.tracks.filter_map(fixes => fixes.first_where(it => it.time is not none)?.time)
  ReadFile { name, first_time: first_time.first(), gpx: found }
}

// A copy's name usually adds to its original's, so the shortest is kept. That matters, since names
// give the title, and may give the order. The original gains any waypoints that only a copy has.
fn without_copies(take files: List<ReadFile>) -> (List<ReadFile>, List<CopiedFile>) {
  // No track is counted twice, and each file is either kept or listed as a copy.
  claim every later in 0..result.0.size {
    every earlier in 0..later {
      result.0[earlier].gpx.tracks.flatten() != result.0[later].gpx.tracks.flatten()
    }
  }

  claim result.0.size + result.1.size == (old files).size

  files.sort_by(file => (file.name.char_count(), text_order.sort_key(file.name), file.name[..]))
  var originals = List<ReadFile>(), tracks = List<List<Fix>>(), copies = List<CopiedFile>()
  for file in take files {
    invariant tracks.size == originals.size
    invariant every i in 0..tracks.size { identical(tracks[i], originals[i].gpx.tracks.flatten()) }

    track = file.gpx.tracks.flatten()
    if tracks.find(track) is some(index) {
      edit original = originals[index]
      more = file.gpx.waypoints.filter(it => not original.gpx.waypoints.has(it))
      original.gpx.waypoints.append(more)
      copies.push(CopiedFile { name: file.name, original: original.name })
    } else {
      tracks.push(track)
      originals.push(file)
    }
  }

  (originals, copies)
}

fn in_order(take files: List<ReadFile>) -> List<ReadFile> {
  files.sort_by(file => (text_order.sort_key(stem(file.name)), file.name[..]))
  if files.all(file => file.first_time is not none) {
    files.sort_by(file => file.first_time else Moment.epoch())
  }

  files
}

// Phones often add ".xml" to a file's name.
pub fn stem(name: Str) -> Str { without(without(name, ".xml"), ".gpx") }

fn without(name: Str, extension: Str) -> Str {
  if name.lower_ascii().ends_with(extension) { name[..name.size - extension.size] } else { name }
}
