// Says when each name is on the screen, and which ones found no room.
import icons { Icon }
import ../rules/film { Film }
import ../rules/motion { pause_clip }
import ../rules/placement { Label, Spot }
import ../rules/timeline { total_frames }
import ./player { seconds }
import ./selection
import ./stops { PrioritySelect }

pub fn warning(film: Film) -> Text? {
  match film.crowded_out()[..] {
    [] => none
    [only] => "No room for “{film.stop_name(only)}”"
    else => "No room for {film.crowded_out().size} names"
  }
}

pub view NameReport(film: Film) {
  <div class="report">
    if film.labels.is_empty() {
      <p class="muted">"Give a stop a name, and it will be listed here."</p>
    } else if film.crowded_out().is_empty() {
      <p class="muted">"Every name has a clear space. Lower priorities give way first."</p>
    } else {
      <p class="alert warning">
        "A name with no clear space is left out of the film. Raise its priority, shorten it, or move its stop."
      </p>
    }
    <ul aria-label="Names">
      for label in film.labels.sorted_by(label => label.spot is not none) key label.request.stop {
        <Entry film={film} label={label}/>
      }
    </ul>
  </div>
}

view Entry(film: Film, label: Label) {
  live stop = label.request.stop

  <li>
    <button class="plain" on.click={selection.go_to_clip(pause_clip(@stop))}>
      <b>{film.stop_name(@stop)}</b>
      " "
      if label.spot is some(spot) {
        <small class="muted">{when(spot)}</small>
        <span
          class="span"
          style.--from="{spot.from * 100 / total_frames}%"
          style.--until="{(spot.until * 100).ceil_div(total_frames)}%"
        ></span>
      } else {
        <small class="warning"><Icon name={icons.triangle_alert}/>"No clear space"</small>
      }
    </button>
    <PrioritySelect stop={film.stop(@stop)} aria-label="Priority of {film.stop_name(@stop)}"/>
  </li>
}

fn when(spot: Spot) -> Text {
  "{seconds(spot.from)} to {if spot.until == total_frames { "the end" } else { seconds(spot.until) }}"
}
