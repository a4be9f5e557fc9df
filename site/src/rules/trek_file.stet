// The files that treks are opened from.
import json
import ./library { Entry }
import ./older_page { OldLibrary }
import ./trek { Trek }

// The treks in a file. A damaged trek's file has its text as it was stored, which may be a whole
// record, or all of an older page's treks.
pub fn read(text: Str) -> List<Trek> {
  if Trek.read(text) is some(trek) { return [trek] }
  entry = json.decode_strict<Entry>(text) catch _ {
    return json.decode_strict<OldLibrary>(text).treks catch _ { [] }
  }

  if entry is :kept(_, trek) { [trek] } else { [] }
}
