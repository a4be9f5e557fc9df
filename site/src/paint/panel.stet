// Paints the panel below the map, with the title, the day and the height profile.
import browser
import vectors { vec2 }
import ../rules/film { Film, Shot }
import ../rules/lettering { meters }
import ../rules/pacing { days_of }
import ../rules/profile { Profile, chart }
import ../rules/stage { Vector, map_height, stage_height, stage_width }
import ./map { paint_bead }
import ./pen { Pen, day_color, fill, paper, sans, serif, stroke, trace, trace_circle }

const background = "#1b2126"
const muted = "#a3adb5"
const text_left = 32
const text_width = 336

pub fn paint_background(pen: Pen) {
  pen.fill_style = background
  pen.fill_rect(0, map_height, stage_width, stage_height - map_height)
}

pub fn paint(pen: Pen, film: Film, shot: Shot) {
  paint_caption(pen, film, shot)
  profile = Profile(film)
  paint_axes(pen, film, profile)
  paint_profile(pen, film, shot, profile)
}

fn paint_caption(pen: Pen, film: Film, shot: Shot) {
  pen.text_align = :left
  write(pen, film.trek.title, serif(24), paper, map_height + 40)
  write(pen, film.summary(), sans(13, weight: 400), muted, map_height + 61)

  pen.begin_path()
  pen.round_rect(text_left, map_height + 80, 52, 48, 8)
  fill(pen, day_color(shot.day))
  pen.text_align = :center
  pen.fill_style = "#12161a"
  pen.font = sans(11)
  pen.fill_text("DAY", text_left + 26, map_height + 96)
  pen.font = sans(25)
  pen.fill_text("{shot.day}", text_left + 26, map_height + 120)

  pen.text_align = :left
  write(pen, film.caption(shot), sans(17), paper, map_height + 99, indent: 64)
  write(pen, shot.marker.figures(), sans(15, weight: 400), muted, map_height + 121, indent: 64)
}

fn write(pen: Pen, text: Str, font: Str, color: Str, y: Int, indent: Int = 0) {
  pen.font = font
  pen.fill_style = color
  pen.fill_text(text, text_left + indent, y, text_width - indent)
}

fn paint_axes(pen: Pen, film: Film, profile: Profile) {
  pen.font = sans(11, weight: 400)
  pen.fill_style = muted
  pen.text_align = :right
  for line in 0..=(profile.high - profile.low) / profile.step {
    height = profile.low + line * profile.step
    y = profile.y(F64(height))
    trace(pen, [vec2(F64(chart.left), y), vec2(F64(chart.right), y)])
    stroke(pen, "rgb(255 255 255 / 0.1)", 1.0)
    pen.fill_text(meters(height), chart.left - 14, y + 4.0)
  }

  pen.text_align = :center
  for day in days_of(film.trek.route) {
    left = profile.stop_point(film, max(day.first - 1, 0)).x
    right = profile.stop_point(film, day.end - 1).x
    text = if right - left > 44.0 { "Day {day.day}" } else { "{day.day}" }
    if right - left > 16.0 { pen.fill_text(text, (left + right) / 2.0, chart.bottom + 17) }
  }
}

fn paint_profile(pen: Pen, film: Film, shot: Shot, profile: Profile) {
  for to in 1..film.stop_count() {
    paint_slope(pen, profile.leg(film, to, film.motion.trail.position_of(to)), "#4a555e", 1.5)
  }

  for to in 1..=shot.stop {
    paint_slope(pen, profile.leg(film, to, shot.position), day_color(film.stop(to).day), 3.0)
  }

  for stop in 0..film.stop_count() {
    trace_circle(pen, profile.stop_point(film, stop), 3.0)
    fill(pen, if shot.frame >= film.motion.pause_start(stop) { paper } else { "#66727c" })
  }

  paint_bead(pen, profile.point(shot.marker), day_color(film.stop(shot.stop).day))
}

// A line, and the ground beneath it.
fn paint_slope(pen: Pen, line: [Vector], color: Str, width: F64) {
  floor = F64(chart.bottom)
  trace(pen, line + [vec2(line[line.size - 1].x, floor), vec2(line[0].x, floor)])
  pen.global_alpha = 0.36
  fill(pen, color)
  pen.global_alpha = 1
  trace(pen, line)
  stroke(pen, color, width)
}
