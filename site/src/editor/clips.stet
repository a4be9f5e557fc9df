// The timeline, with a ruler, the days, and a clip for each leg and pause.
import icons { Icon }
import page
import extra/panes/divider { Divider }
import ../paint/pen { day_color }
import ../rules/film { Film }
import ../rules/motion { is_pause, stop_of }
import ../rules/timeline { frames_per_second, last_frame, total_frames }
import ../rules/timing
import ./player { seconds }
import ./project
import ./selection

fn percent(frames: Int) -> F64 { F64(frames) * 100.0 / F64(total_frames) }

pub view Clips() {
  <div id="track" class="track">
    <Ruler/>
    if project.film is some(film) {
      <Days film={film}/>
      <div class="clips" role="group" aria-label="Clips">
        for clip in 0..film.clip_count() { <Clip film={film} clip={clip}/> }
      </div>
    } else {
      <p class="no-clips">"Each leg and pause that you draw will get a clip here."</p>
    }
    <div class="playhead" style.left="{percent(player.frame)}%"></div>
  </div>
}

view Ruler() {
  <div class="ruler">
    for second in 0..total_frames / frames_per_second by 5 {
      <span aria-hidden="true" style.left="{percent(second * frames_per_second)}%">
        "{second} s"
      </span>
    }
    <input
      type="range"
      aria-label="Playhead"
      aria-valuetext={seconds(player.frame)}
      min="0"
      max={last_frame}
      value={Int(player.frame)}
      on.input={player.seek(value)}
    />
  </div>
}

view Days(film: Film) {
  <ol class="days" aria-label="Days">
    for day in film.days() {
      <li
        class.rest={day.is_rest}
        style.width="{percent(day.frames)}%"
        style.--day={day_color(day.day)}
        data-tip={
          if day.is_rest { some("Day {day.day}, a rest day, {seconds(day.frames)}") } else { none }
        }
      >
        <b>"Day {day.day}"</b>
        " "
        <span>{seconds(day.frames)}</span>
      </li>
    }
  </ol>
}

view Clip(film: Film, clip: Int) {
  live frames = film.motion.timeline.length(clip)
  live is_held = film.wishes[clip].held is not none
  live name = clip_title(film, clip)

  <div
    class="clip"
    class.pause={is_pause(clip)}
    style.width="{percent(@frames)}%"
    style.--day={day_color(film.stop(stop_of(clip)).day)}
  >
    <button
      class="plain"
      aria-label="{@name}, {seconds(@frames)}{if @is_held { ", held" } else { "" }}"
      aria-pressed={selection.clip == clip}
      data-tip="{@name}, {seconds(@frames)}"
      on.click={selection.go_to_clip(clip)}
    >
      if not is_pause(clip) { <span>{film.stop_name(stop_of(clip))}</span> }
      if @is_held { <Icon name={icons.pin}/> }
    </button>
    if film.clip_count() > 1 {
      <Grip
        clip={clip}
        name={@name}
        frames={@frames}
        least={film.wishes[clip].shortest()}
        is_last={clip == film.clip_count() - 1}
      />
    }
  </div>
}

// The last clip can't grow to the right, so its grip is on the left.
view Grip(clip: Int, name: Str, frames: Int, least: Int, is_last: Bool) {
  var frames_at_grab = 0
  var frames_per_pixel = 1.0

  fn grab() {
    selection.select_clip(clip)
    project.begin_drag()
    @frames_at_grab = frames
    @frames_per_pixel = F64(total_frames) / max(page.rect("#track")?.width else 0.0, 1.0)
  }

  // Coming back to where it began, as Escape does, leaves the clip free if it was.
  fn move_by(pixels: Int) {
    gained = (F64(if is_last { -pixels } else { pixels }) * @frames_per_pixel).round()
    wanted = @frames_at_grab + gained.to_int_clamped(-total_frames, total_frames)
    project.drag(trek => if pixels != 0 { timing.stretch(edit trek, clip, wanted) })
  }

  <Divider
    class="grip"
    class.leading={is_last}
    label="Stretch {name}"
    size={frames}
    least={least}
    most={total_frames}
    step={3}
    on.grab={grab()}
    on.move={move_by(value)}
    on.release={project.finish_drag()}
  />
}

pub fn clip_title(film: Film, clip: Int) -> Text {
  if is_pause(clip) { "Pause at {film.clip_name(clip)}" } else { film.clip_name(clip) }
}
