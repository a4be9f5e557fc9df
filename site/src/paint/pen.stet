// The colors and strokes that the painters share.
import browser
import math { tau }
import ../rules/stage { Vector }

pub type Pen = CanvasRenderingContext2D

pub const ink = "#22272b"
pub const paper = "#fbf7ee"

// Neighboring days are far apart in color. The map, the profile and the timeline all use these.
pub table DayColor | css: Literal {
  red              | "#e4432d"
  amber            | "#f29a0e"
  blue             | "#2583e0"
  pink             | "#d9459b"
  teal             | "#0ba38f"
  violet           | "#8560e8"
}

pub fn day_color(day: Int) -> Literal { DayColor.all[(day - 1) % DayColor.all.size].css }

// rules/lettering knows this face's widths.
pub fn sans(size: Int, weight: Int = 700) -> Text {
  "{weight} {size}px Helvetica, Arial, 'Liberation Sans', sans-serif"
}

pub fn serif(size: Int) -> Text { "700 {size}px Georgia, 'Liberation Serif', serif" }

pub fn trace(pen: Pen, line: [Vector]) {
  pen.begin_path()
  for point in line { pen.line_to(point.x, point.y) }
}

pub fn trace_circle(pen: Pen, center: Vector, radius: F64) {
  pen.begin_path()
  pen.arc(center.x, center.y, radius, 0, tau)
}

pub fn stroke(pen: Pen, color: Str, width: F64) {
  pen.stroke_style = color
  pen.line_width = width
  pen.stroke()
}

pub fn fill(pen: Pen, color: Str) {
  pen.fill_style = color
  pen.fill()
}
