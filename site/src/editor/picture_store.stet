// The maps' pictures that are kept in this browser. A trek has only its picture's key.
import browser
import page
import storage
import widgets/toasts
import ../rules/pictures { Unused }
import ../rules/trek_file { Picture }
import ./project

const key_prefix = "map "

// The keys that have been found to have no picture, and so have been reported.
pub var lost: List<Text> = []

// Each picture gets a new key, so that it can't replace another trek's.
fn new_key() -> Text { key_prefix + page.uuid() }

// Returns the picture's key, or none if the browser wouldn't keep it.
pub fn keep(png: File) -> Text? {
  key = new_key()
  if await Storage.set_file(key, png) { key } else { none }
}

// Returns none only if the saved file had no picture.
pub fn keep_from_file(picture: Picture) -> Text? {
  match picture {
    :absent => none
    :damaged => lost_key("The map’s picture is missing, since it’s damaged in that file.")
    :whole(bytes) => await keep(Files.from_bytes("map.png", "image/png", bytes))
      else lost_key("The map’s picture is missing, since this browser couldn’t keep it.")
  }
}

// A key with nothing under it, so that its trek goes on saying that its picture is missing.
fn lost_key(notice: Str) -> Text {
  key = new_key()
  report_lost(key, notice)
  key
}

pub fn report_lost(key: Str, notice: Str) {
  @lost.push(key)
  toasts.show(notice, kind: :warning)
}

fn find(key: Str) -> File? {
  :found(file) = await Storage.get_file(key) else return none
  file
}

pub fn read_bytes(key: Str) -> List<u8>? { await Files.read_bytes(try await find(key)) }

pub fn read_image(key: Str) -> ImageBitmap? {
  file = try await find(key)
  await window.create_image_bitmap(file) catch _ { return none }
}

live unused = storage.slot("unused pictures", Unused {}, shows_notice: false)

task drop_unused_pictures {
  await until project.is_ready
  stored = await Storage.files(key_prefix) else return
  keys = stored.map(((key, _)) => key).filter(key => not project.uses_picture(key))
  now = Clock.now()
  for key in @unused.change(it => it.sweep(keys, now)) { _ = await Storage.set_file(key, none) }
}
