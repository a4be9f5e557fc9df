// Paints one whole frame.
import browser
import ../rules/film { Film }
import ../rules/stage { map_height, stage_height, stage_width }
import ../rules/timeline { Frame }
import ./labels
import ./map
import ./panel

// The canvas has this many pixels, on the screen and in the video.
pub const picture_width = 1920
pub const picture_height = 1080

pub fn paint(canvas: HTMLCanvasElement, backdrop: ImageBitmap?, film: read Film?, frame: Frame) {
  pen = canvas.get_context("2d") else return
  scale = F64(picture_width) / F64(stage_width)
  pen.set_transform(scale, 0, 0, scale, 0, 0)
  pen.line_cap = :round
  pen.line_join = :round
  pen.fill_style = "#e6e0cd"
  pen.fill_rect(0, 0, stage_width, map_height)
  if backdrop is some(image) { pen.draw_image(image, 0, 0, stage_width, map_height) }
  panel.paint_background(pen)

  if film is some(shown) {
    shot = shown.shot(frame)
    map.paint(pen, shown, shot)
    panel.paint(pen, shown, shot)
    labels.paint(pen, shown, frame)
    labels.paint_scale(pen, shown)
  }
}
