// The files that treks are saved as. One is a trek's JSON, with any picture as its last member.
import crc
import json { Json }
import ./library { Entry }
import ./older_page { OldLibrary }
import ./trek { Trek }

const picture_member = "picture_file"

// A browser will show part of a damaged picture without complaint, so it has a checksum.
data PictureFile { crc32: u32, bytes: List<u8> }
PictureFile is Json { is_saved = true }

pub type Picture = absent | damaged | whole(List<u8>)

// There are no treks if it isn't one of this page's files.
pub data Contents { treks: List<Trek>, picture: Picture = :absent }

pub fn write(trek: Trek, picture: [u8]?) -> Text {
  bytes = picture else return json.encode(trek)
  more = json.object().put(picture_member, PictureFile { crc32: crc.crc32(0, bytes), bytes })
  json.merged(json.encode(trek), more.finish()) catch _ { panic("both are objects") }
}

pub fn read(file: [u8]) -> Contents {
  var tree = json.parse(file).tree() catch _ { return before_picture(file) }
  picture = tree.remove(picture_member) else return Contents { treks: treks_in(file) }
  Contents { treks: treks_in(tree.json()), picture: checked(picture) }
}

fn checked(written: json.Tree) -> Picture {
  picture = written.root().decode<PictureFile>() catch _ { return :damaged }
  if crc.crc32(0, picture.bytes) == picture.crc32 { :whole(picture.bytes) } else { :damaged }
}

// Damage to the picture may leave a file that isn't JSON, though the trek before it is whole.
fn before_picture(file: [u8]) -> Contents {
  end = file.find_bytes("\"{picture_member}\":") else return Contents { treks: [] }
  members = file[..end].trim().strip_suffix(",") else return Contents { treks: [] }
  Contents { treks: treks_in(concat([members, "}"])), picture: :damaged }
}

// A damaged trek's file has its text as it was stored, which may be a whole record, or all of an
// older page's treks.
fn treks_in(file: [u8]) -> List<Trek> {
  text = file.utf8() else return []
  if Trek.read(text) is some(trek) { return [trek] }
  entry = json.decode_strict<Entry>(text) catch _ {
    return json.decode_strict<OldLibrary>(text).treks catch _ { [] }
  }

  if entry is :kept(_, trek) { [trek] } else { [] }
}
