// The trek that's being edited. Every change comes through here, to be saved and to be undoable.
import browser
import storage
import extra/undo
import ../rules/film { Film }
import ../rules/library { Entry, Library }
import ../rules/older_page
import ../rules/trek { Trek }

// Unlike a slot, records are on disk a moment after each change.
live records = storage.records<Entry>("treks", on.outside_change: forget_history())

// If the browser won't say what it has kept, a save could erase that, so changes only go here.
var stand_in: Library? = none

live library = @stand_in else Library.of(@records.all, @records.unreadable)
live open_id = storage.slot("open", Text(""), area: :tab)

pub var is_ready = false
pub live is_cut_off = @stand_in is not none
pub live treks = @library.treks()
pub live damaged = @library.damaged()

// A blank trek is saved once it's changed.
live saved = @library.open(@open_id.value)

task start {
  await until not @records.is_loading
  if @records.is_unavailable { @stand_in = Library {} }
  (kept, set_aside) = (Storage.get(:local, "treks"), Storage.get(:local, "treks.unread"))
  update(it => older_page.bring_across(edit it, kept, set_aside))
  @is_ready = true
}

// The entries that one call changes are saved together or not at all.
fn update(make_change: fn(edit Library)) {
  before = copy @library
  var next = copy before
  make_change(edit next)
  if @is_cut_off {
    @stand_in = next
    return
  }

  for key, entry in next.entries {
    if before.entries.get(key) != entry { @records.set(key, entry) }
  }
}

// During a drag, this is the trek as it would be if the drag ended now.
var draft: Trek? = none

var history = undo.History<Trek>.new(max_steps: 200)
var last_field = ""

pub live trek = @draft else @saved
pub live film = Film.of(@trek)
pub live can_undo = @history.can_undo()
pub live can_redo = @history.can_redo()

// Changes that come from the same `field`, one after another, are undone together.
pub fn change(make_change: fn(edit Trek), field: Str = "") {
  var next = copy @saved
  make_change(edit next)
  @draft = none
  if next == @saved { return }
  if field.is_empty() or field != @last_field { @history.record(@saved) }
  save(next)
  @last_field = field
}

fn save(next: Trek) {
  @draft = none
  @last_field = ""
  update(it => it.put(next))
}

pub fn begin_drag() { @draft = @saved }
pub fn cancel_drag() { @draft = none }

// Each step of a drag starts again from the saved trek. Any other change ends the drag, and the
// rest of its steps are ignored, since what it had hold of may be gone.
pub fn drag(make_change: fn(edit Trek)) {
  if @draft is none { return }
  var next = copy @saved
  make_change(edit next)
  @draft = next
}

pub fn finish_drag() {
  dragged = copy @draft else return
  change(it => it = copy dragged)
}

pub fn undo_change() {
  var earlier = copy @saved
  if @history.undo(edit earlier) { save(earlier) }
}

pub fn redo_change() {
  var later = copy @saved
  if @history.redo(edit later) { save(later) }
}

pub fn open(id: Str) {
  if id != @saved.id { forget_history() }
  @open_id.set(id)
}

pub fn add(new: Trek) { update(it => it.put(new)) }

pub fn remove(id: Str) {
  forget_history()
  update(it => it.remove(id))
}

pub fn discard(keys: [Text]) { update(it => it.discard(keys)) }

// A damaged trek's text, just as it's stored.
pub fn damaged_text(key: Str) -> File? {
  if @library.entries.get(key) is some(:damaged(some(text))) { return File([text], key) }
  :found(file) = await Storage.get_file("treks/{key}") else return none
  file
}

// There's no telling which pictures are wanted by treks that can't be read.
pub fn uses_picture(key: Str) -> Bool {
  @is_cut_off or not @damaged.is_empty() or @treks.any(trek => trek.picture == key)
}

fn forget_history() {
  @history.clear()
  @draft = none
  @last_field = ""
}
