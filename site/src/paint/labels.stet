// Paints the names on the map, and its scale.
import browser
import vectors { vec2 }
import ../rules/film { Film }
import ../rules/lettering { height_size, label_padding, meters, name_size }
import ../rules/name_look
import ../rules/name_owners { has_line }
import ../rules/placement { Rect }
import ../rules/route { Stop }
import ../rules/scale_bar
import ./pen { Pen, ink, sans, stroke, trace }

const outline = "rgb(251 247 238 / 0.88)"

pub fn paint(pen: Pen, film: Film, frame: Int) {
  for label in film.labels {
    spot = label.spot else continue
    pen.global_alpha = name_look.opacity(spot, frame)
    if spot.has_frame(frame) { paint_label(pen, film.stop(label.request.stop), spot.box) }
  }

  pen.global_alpha = 1
}

// The words line up along the side that's nearest the stop.
fn paint_label(pen: Pen, stop: Stop, box: Rect) {
  if has_line(box, stop.at) {
    trace(pen, name_look.line(box, stop.at))
    stroke(pen, ink, 1.2)
  }

  (left, right) = (box.left + label_padding, box.right - label_padding)
  var x = (left + right) / 2
  pen.text_align = :center
  if box.left > stop.at.x {
    x = left
    pen.text_align = :left
  } else if box.right < stop.at.x {
    x = right
    pen.text_align = :right
  }

  pen.font = sans(name_size)
  write(pen, stop.place.name.trim(), x, box.top + 16, right - left, ink)
  pen.font = sans(height_size)
  write(pen, meters(stop.place.height), x, box.top + 30, right - left, "#565049")
}

fn write(pen: Pen, text: Str, x: Int, y: Int, widest: Int, color: Str) {
  pen.stroke_style = outline
  pen.line_width = 4.5
  pen.stroke_text(text, x, y, widest)
  pen.fill_style = color
  pen.fill_text(text, x, y, widest)
}

pub fn paint_scale(pen: Pen, film: Film) {
  (kilometers, width) = scale_bar.length(film.trek)
  box = scale_bar.box
  (left, y) = (F64(box.left + 8), F64(box.top + 17))
  trace(pen, [
    vec2(left, y - 5.0),
    vec2(left, y),
    vec2(left + width, y),
    vec2(left + width, y - 5.0),
  ])
  stroke(pen, outline, 5.0)
  stroke(pen, ink, 1.6)
  pen.font = sans(12)
  pen.text_align = :left
  write(pen, "{kilometers} km", (left + width).to_int_clamped() + 8, box.top + 18, 52, ink)
}
