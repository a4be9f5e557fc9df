// Choosing among the treks, and making, copying, saving and opening them.
import browser
import icons { Icon }
import page
import uploads
import widgets/dialog
import widgets/menus
import widgets/toasts
import ../rules/gpx { is_gpx }
import ../rules/gpx_files { ChosenFile }
import ../rules/gpx_trek { Opened }
import ../rules/sample
import ../rules/timeline { last_frame }
import ../rules/trek { Trek }
import ../rules/trek_file { Contents }
import ./gpx_report
import ./picture_store
import ./player
import ./project
import ./selection
import ./tools

pub view TrekMenu() {
  <menus.Menu class="chooser" aria-label="Treks">
    view label() {
      <span>{project.trek.name()}</span>
      <Icon name={icons.chevron_down}/>
    }
    for trek in project.treks {
      <menus.RadioItem checked={trek.id == project.trek.id} on.click={open(trek.id)}>
        {trek.name()}
      </menus.RadioItem>
    }
    <hr/>
    <menus.MenuItem on.click={add(Trek { ..project.trek, title: "Copy of {project.trek.name()}" })}>
      "Make a copy"
    </menus.MenuItem>
    <menus.MenuItem on.click={add(sample.everest(""))}>"Add the sample trek"</menus.MenuItem>
    <menus.MenuItem on.click={save_file()}>"Save as a file"</menus.MenuItem>
    <menus.MenuItem on.click={delete()}>"Delete this trek"</menus.MenuItem>
  </menus.Menu>
  <button class="ghost" aria-label="New trek" on.click={add(Trek { id: "" })}>
    <Icon name={icons.plus}/>
    <span class="wide-only">"New trek"</span>
  </button>
  <uploads.FileButton
    class="ghost"
    aria-label="Open a file"
    accept=".json,application/json,.gpx,application/gpx+xml,.xml"
    on.files={open_files(value)}
  >
    <Icon name={icons.folder_open}/>
    <span class="wide-only">"Open a file"</span>
  </uploads.FileButton>
}

fn open(id: Str) {
  project.open(id)
  selection.clear()
  tools.choose(:adjust)
  player.seek(last_frame)
}

// It gets an id of its own, so that opening an old file can't overwrite newer work.
fn add(trek: Trek) -> ignorable Text {
  id = page.uuid()
  project.add(Trek { ..trek, id })
  open(id)
  id
}

action delete() {
  skip if running

  (id, name) = (copy project.trek.id, "{project.trek.name()}")
  is_sure = await dialog.confirm(
    "Delete “{name}”?",
    detail: "This can’t be undone.",
    accept: "Delete",
    is_destructive: true,
  )
  if not is_sure { return }
  project.remove(id)
  open("")
}

action save_file() {
  queue if running

  trek = copy project.trek
  picture = if trek.picture is some(key) { await picture_store.read_bytes(key) } else { none }
  Files.download(File([trek_file.write(trek, picture)], trek.file_name("trek.json")))
  if trek.picture is not none and picture is none {
    toasts.show("The map’s picture is missing, so the file was saved without it.", kind: :warning)
  }
}

action open_files(files: List<File>) {
  queue if running

  var tracks = List<ChosenFile>()
  for file in files {
    chosen = ChosenFile { name: Files.name(file), bytes: await Files.read_bytes(file) else [] }
    if is_gpx(chosen.name, chosen.bytes) { tracks.push(chosen) } else { await open_saved(chosen) }
  }

  if not tracks.is_empty() { open_gpx(tracks) }
}

fn open_gpx(files: [ChosenFile]) {
  Opened { trek, notices } = gpx_trek.open(files) catch refusal {
    toasts.show(refusal.reason, kind: :error, duration: 15s)
    return
  }

  gpx_report.show(add(trek), notices)
}

fn open_saved(file: ChosenFile) {
  Contents { treks, picture } = trek_file.read(file.bytes)
  if treks.is_empty() {
    toasts.show("{file.name} isn’t a trek that was saved from this page.", kind: :error)
    return
  }

  key = await picture_store.keep_from_file(picture)
  for trek in treks { add(Trek { ..trek, picture: key else trek.picture }) }
}
