// Warns of the treks that can't be read, until they're discarded.
import browser
import widgets/dialog
import widgets/toasts
import ./project

pub view Damaged() {
  live count = project.damaged.size

  <div class="damaged alert warning" role="alert">
    <p>
      <b>"{@count.with_noun("trek", "treks")} can’t be read."</b>
      " You can save the text, put it right by hand, and open that file."
    </p>
    <button class="small" on.click={await save_texts()}>
      if @count == 1 { "Save its text" } else { "Save their text" }
    </button>
    <button class="small" on.click={discard()}>
      if @count == 1 { "Discard it" } else { "Discard them" }
    </button>
  </div>
}

fn save_texts() {
  for i, key in copy project.damaged {
    if await project.damaged_text(key) is some(text) {
      Files.download(File([text], "Damaged trek {i + 1}.trek.json"))
    } else {
      toasts.show("This browser couldn’t fetch a damaged trek’s text.", kind: :error)
    }
  }
}

action discard() {
  skip if running

  keys = copy project.damaged
  is_sure = await dialog.confirm(
    "Discard {keys.size.with_noun("trek", "treks")} that can’t be read?",
    detail: "This can’t be undone.",
    accept: "Discard",
    is_destructive: true,
  )
  if is_sure { project.discard(keys) }
}
