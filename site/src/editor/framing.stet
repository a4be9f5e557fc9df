// The dialog where a chosen picture is framed, and cut down to the map.
import browser
import page
import extra/zoomable/cropper { Cropper }
import widgets/dialog
import widgets/toasts
import ../paint/frame { picture_width }
import ../rules/film { Film }
import ../rules/stage { map_height, stage_width }
import ./picture_store
import ./project

pub view Framing(file: File, on.close) {
  var part = page.Rect { x: 0.0, y: 0.0, width: 1.0, height: 1.0 }

  <dialog.Dialog class="framing" aria-label="Frame the map" on.close={on.close()}>
    <h2>"Frame the map"</h2>
    if project.film is none {
      <p>"Drag and zoom until the frame holds the whole trek."</p>
    } else {
      <p>"Drag and zoom until the picture lines up with the route."</p>
    }
    <div class="under-route">
      <Cropper label="Your map" shape={F64(stage_width) / F64(map_height)} part={edit @part}>
        <img file={file} alt=""/>
      </Cropper>
      if project.film is some(film) { <RouteOverPicture film={film}/> }
    </div>
    <footer>
      <button on.click={on.close()}>"Cancel"</button>
      <button
        class="primary"
        on.click={
          await use_as_map(file, @part)
          await on.close()
        }
      >
        "Use this map"
      </button>
    </footer>
  </dialog.Dialog>
}

// This leaves out the lanes, which aren't on the ground.
view RouteOverPicture(film: Film) {
  live line = List.filled_by(film.stop_count(), to => film.trek.route.center_line(to)).flatten()
  live points = @line.map(at => "{at.x.to_fixed(1)},{at.y.to_fixed(1)}").join(" ")

  <svg class="route" viewBox="0 0 {stage_width} {map_height}" role="img" aria-label="The route">
    <polyline class="edge" points={@points}/>
    <polyline points={@points}/>
    for i, stop in film.trek.route.stops key i { <circle cx={stop.at.x} cy={stop.at.y} r="7"/> }
  </svg>
}

fn use_as_map(file: File, part: page.Rect) {
  trek_id = copy project.trek.id
  framed = await crop(file, part) catch _ { none }
  key = if framed is some(png) { await picture_store.keep(png) } else { none }
  if key is none {
    toasts.show("This browser couldn’t keep the picture.", kind: :error)
  } else if project.trek.id == trek_id {
    project.change(trek => trek.picture = copy key)
  }
}

fn crop(file: File, part: page.Rect) -> File? {
  image = await window.create_image_bitmap(file)
  (width, height) = (F64(image.width), F64(image.height))
  canvas = OffscreenCanvas(picture_width, picture_width * map_height / stage_width)
  pen = try canvas.get_context("2d")
  pen.image_smoothing_quality = :high
  (left, top) = (part.x * width, part.y * height)
  pen.draw_image(
    image,
    left,
    top,
    part.width * width,
    part.height * height,
    0,
    0,
    canvas.width,
    canvas.height,
  )
  File([await canvas.convert_to_blob()], "map.png")
}
