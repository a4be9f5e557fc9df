// Says what a GPX file's trek had to do without, while that trek is open.
import ../rules/gpx_trek { CopiedFile }
import ../rules/stopping { Omission }
import ../rules/track { default_height }
import ../rules/lettering { meters }
import ./project

pub data Report {
  trek_id: Text,
  has_heights: Bool,
  left_out: List<(Text, Omission)>,
  copies: List<CopiedFile>,
}

var latest: Report? = none

pub fn show(report: Report) {
  is_all_well = report.has_heights and report.left_out.is_empty() and report.copies.is_empty()
  @latest = if is_all_well { none } else { report }
}

pub view GpxReport() {
  report = @latest else return

  if report.trek_id != project.trek.id { return }

  <div class="gpx-report alert warning" role="alert">
    <div class="lines" tabindex="0" role="group" aria-label="What the file lacked">
      if not report.has_heights {
        <p>"The file had no heights, so its track is at {meters(default_height)}."</p>
      }
      for i, file in report.copies key i {
        <p><b>"{file.name} is a copy of {file.original},"</b>" so their track was counted once."</p>
      }
      for omission in Omission.all {
        names = report.left_out.filter(it => it.1 == omission).map(it => it.0)
        if names.is_empty() { continue }
        <p><b>"Left out, {omission.label}: "</b>{names.join(", ")}</p>
      }
    </div>
    <button class="small" on.click={@latest = none}>"Got it"</button>
  </div>
}
