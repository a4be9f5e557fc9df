// Shows the notices about a trek that was made from GPX files, while that trek is open.
import ../rules/gpx_trek { Notices }
import ../rules/lettering { meters }
import ../rules/stopping { Omission }
import ../rules/track { default_height }
import ./project

data Report { trek_id: Text, notices: Notices }

var latest: Report? = none

pub fn show(trek_id: Str, notices: Notices) {
  @latest = if notices.is_empty() { none } else { Report { trek_id, notices } }
}

pub view GpxReport() {
  Report { trek_id, notices } = @latest else return

  if trek_id != project.trek.id { return }

  <div class="gpx-report alert warning" role="alert">
    <div class="lines" tabindex="0" role="group" aria-label="What the file lacked">
      if not notices.has_heights {
        <p>"The file had no heights, so its track is at {meters(default_height)}."</p>
      }
      for i, file in notices.copies key i {
        <p><b>"{file.name} is a copy of {file.original},"</b>" so their track was counted once."</p>
      }
      for omission in Omission.all {
        names = notices.left_out.filter(it => it.1 == omission).map(it => it.0)
        if names.is_empty() { continue }
        <p><b>"Left out, {omission.label}: "</b>{names.join(", ")}</p>
      }
    </div>
    <button class="small" on.click={@latest = none}>"Got it"</button>
  </div>
}
