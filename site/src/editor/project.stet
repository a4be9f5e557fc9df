// The trek that's being edited. Every change comes through here, to be saved and to be undoable.
import storage
import extra/undo
import ../rules/film { Film }
import ../rules/library { Library }
import ../rules/sample
import ../rules/trek { Trek }

live library = storage.slot(
  "treks",
  Library { treks: [sample.everest("sample")] },
  on.outside_change: forget_history(),
)

live open_id = storage.slot("open", Text(""), area: :tab)

pub live treks = @library.value.treks
pub live is_unreadable = @library.is_unreadable

// A blank trek is saved once it's changed.
live saved = @library.value.open(@open_id.value)

// During a drag, this is the trek as it would be if the drag ended now.
var draft: Trek? = none

var history = undo.History<Trek>.new(max_steps: 200)
var last_field = ""

pub live trek = @draft else @saved
pub live film = Film.of(@trek)
pub live can_undo = @history.can_undo()
pub live can_redo = @history.can_redo()

// Changes that come from the same `field`, one after another, are undone together.
pub fn change(make_change: fn(edit Trek), field: Str = "") {
  var next = copy @saved
  make_change(edit next)
  @draft = none
  if next == @saved { return }
  if field.is_empty() or field != @last_field { @history.record(@saved) }
  save(next)
  @last_field = field
}

fn save(next: Trek) {
  @draft = none
  @last_field = ""
  @library.change(it => it.put(next))
}

pub fn begin_drag() { @draft = @saved }
pub fn cancel_drag() { @draft = none }

// Each step of a drag starts again from the saved trek. Any other change ends the drag, and the
// rest of its steps are ignored, since what it had hold of may be gone.
pub fn drag(make_change: fn(edit Trek)) {
  if @draft is none { return }
  var next = copy @saved
  make_change(edit next)
  @draft = next
}

pub fn finish_drag() {
  dragged = copy @draft else return
  change(it => it = copy dragged)
}

pub fn undo_change() {
  var earlier = copy @saved
  if @history.undo(edit earlier) { save(earlier) }
}

pub fn redo_change() {
  var later = copy @saved
  if @history.redo(edit later) { save(later) }
}

pub fn open(id: Str) {
  if id != @saved.id { forget_history() }
  @open_id.set(id)
}

pub fn add(new: Trek) { @library.change(it => it.put(new)) }

pub fn remove(id: Str) {
  forget_history()
  @library.change(it => it.remove(id))
}

// Treks that can't be read may yet be mended. The next save moves their text to "treks.unread".
pub fn uses_picture(key: Str) -> Bool {
  @is_unreadable
    or @treks.any(trek => trek.picture == key)
    or (Storage.get(:local, "treks.unread") else "").contains(key)
}

fn forget_history() {
  @history.clear()
  @draft = none
  @last_field = ""
}
