// Sets the selected clip's length by typing, and releases clips that are held.
import icons { Icon }
import widgets/toasts
import ../rules/film { Film }
import ../rules/timeline { frames_per_second, shortest_clip, total_frames }
import ./clips { clip_title }
import ../rules/timing
import ./player { seconds }
import ./project
import ./selection

pub view ClipForm(film: Film) {
  live held = film.wishes.count(wish => wish.held is not none)

  <div class="clip-form">
    if film.clip_count() == 1 {
      <p class="muted">"Add a second stop to get a leg."</p>
    } else if selection.clip is some(clip) {
      <Length key={clip} film={film} clip={clip}/>
    } else {
      <p class="muted">"Drag a clip’s edge, and the others share what’s left."</p>
    }
    if @held > 0 {
      <button
        class="ghost small"
        aria-label="Reset timing"
        on.click={project.change(trek => timing.release_all(edit trek))}
      >
        <Icon name={icons.rotate_ccw}/>
        <span class="wide-only">"Reset timing"</span>
      </button>
    }
  </div>
}

view Length(film: Film, clip: Int) {
  live length = F64(film.motion.timeline.length(clip)) / F64(frames_per_second)

  <b>{clip_title(film, clip)}</b>
  <input
    inputmode="decimal"
    aria-label="Length in seconds"
    value={@length.round_to(2)}
    on.change={set_length(clip, value)}
  />
  "s"
  if film.wishes[clip].held is not none {
    <button class="small" on.click={project.change(trek => timing.release(edit trek, clip))}>
      <Icon name={icons.pin_off}/>
      "Release"
    </button>
  }
}

fn set_length(clip: Int, length: F64) {
  wanted = (length * F64(frames_per_second)).round().to_int_clamped(0, total_frames)
  project.change(trek => timing.stretch(edit trek, clip, wanted))
  given = project.film?.motion.timeline.length(clip) else return
  if given > wanted {
    toasts.show(
      if given > shortest_clip {
        "With its rest days, this pause can’t be shorter than {seconds(given)}."
      } else {
        "No clip can be shorter than {seconds(shortest_clip)}."
      }
    )
  }

  if given < wanted {
    toasts.show("The other clips leave only {seconds(given)} for this one.")
  }
}
