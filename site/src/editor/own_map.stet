// Lets someone draw on a picture of a real map, in place of the invented landscape.
import browser
import icons { Icon }
import page
import storage
import uploads
import extra/zoomable/cropper { Cropper }
import widgets/dialog
import widgets/toasts
import ../paint/frame { picture_width }
import ../rules/film { Film }
import ../rules/pictures { Unused }
import ../rules/stage { map_height, stage_width }
import ../rules/trek_file { Picture }
import ./backdrop
import ./project

const key_prefix = "map "

pub view OwnMap() {
  var chosen: File? = none

  action choose(file: File) {
    restart if running

    _ = await window.create_image_bitmap(file) catch _ {
      toasts.show("{Files.name(file)} isn’t a picture that this browser can read.", kind: :error)
      return
    }

    @chosen = file
  }

  <fieldset>
    <legend>"Background"</legend>
    <p class="muted">
      if project.trek.picture is none {
        "This landscape is invented to suit your heights. To show the real ground, draw on a map of your own."
      } else {
        "Your picture is kept in this browser, and goes into a saved file."
      }
    </p>
    <div class="row">
      <uploads.FileButton
        accept="image/*"
        multiple={false}
        on.files={for file in value { choose(file) }}
      >
        <Icon name={icons.image}/>
        "Choose a picture"
      </uploads.FileButton>
      if project.trek.picture is not none {
        <button class="ghost" on.click={project.change(trek => trek.picture = none)}>
          "Remove it"
        </button>
      }
    </div>
  </fieldset>
  if @chosen is some(file) { <Framing file={file} on.close={@chosen = none}/> }
}

view Framing(file: File, on.close) {
  var part = page.Rect { x: 0.0, y: 0.0, width: 1.0, height: 1.0 }

  <dialog.Dialog class="framing" aria-label="Frame the map" on.close={on.close()}>
    <h2>"Frame the map"</h2>
    if project.film is none {
      <p>"Drag and zoom until the frame holds the whole trek."</p>
    } else {
      <p>"Drag and zoom until the picture lines up with the route."</p>
    }
    <div class="under-route">
      <Cropper label="Your map" shape={F64(stage_width) / F64(map_height)} part={edit @part}>
        <img file={file} alt=""/>
      </Cropper>
      if project.film is some(film) { <RouteOverPicture film={film}/> }
    </div>
    <footer>
      <button on.click={on.close()}>"Cancel"</button>
      <button
        class="primary"
        on.click={
          await keep(file, @part)
          await on.close()
        }
      >
        "Use this map"
      </button>
    </footer>
  </dialog.Dialog>
}

// This leaves out the lanes, which aren't on the ground.
view RouteOverPicture(film: Film) {
  live line = List.filled_by(film.stop_count(), to => film.trek.route.center_line(to)).flatten()
  live points = @line.map(at => "{at.x.to_fixed(1)},{at.y.to_fixed(1)}").join(" ")

  <svg class="route" viewBox="0 0 {stage_width} {map_height}" role="img" aria-label="The route">
    <polyline class="edge" points={@points}/>
    <polyline points={@points}/>
    for i, stop in film.trek.route.stops key i { <circle cx={stop.at.x} cy={stop.at.y} r="7"/> }
  </svg>
}

fn keep(file: File, part: page.Rect) {
  (trek_id, key) = (copy project.trek.id, key_prefix + page.uuid())
  framed = await crop(file, part) catch _ { none }
  if framed is none or not await Storage.set_file(key, framed) {
    toasts.show("This browser couldn’t keep the picture.", kind: :error)
  } else if project.trek.id == trek_id {
    project.change(trek => trek.picture = copy key)
  }
}

fn crop(file: File, part: page.Rect) -> File? {
  image = await window.create_image_bitmap(file)
  (width, height) = (F64(image.width), F64(image.height))
  canvas = OffscreenCanvas(picture_width, picture_width * map_height / stage_width)
  pen = try canvas.get_context("2d")
  pen.image_smoothing_quality = :high
  (left, top) = (part.x * width, part.y * height)
  pen.draw_image(
    image,
    left,
    top,
    part.width * width,
    part.height * height,
    0,
    0,
    canvas.width,
    canvas.height,
  )
  File([await canvas.convert_to_blob()], "map.png")
}

pub fn stored_bytes(key: Str) -> List<u8>? {
  :found(file) = await Storage.get_file(key) else return none
  await Files.read_bytes(file)
}

// A file's picture gets a new key, so that it can't replace another trek's. The key is returned
// even if there's nothing under it, so that the trek goes on saying that its picture is missing.
pub fn keep_from_file(picture: Picture) -> Text? {
  key = key_prefix + page.uuid()
  match picture {
    :absent => return none
    :damaged =>
      backdrop.report_lost(key, "The map’s picture is missing, since it’s damaged in that file.")
    :whole(bytes) => if not await Storage.set_file(
      key,
      Files.from_bytes("map.png", "image/png", bytes),
    ) {
      backdrop.report_lost(
        key,
        "The map’s picture is missing, since this browser couldn’t keep it.",
      )
    }
  }

  key
}

live unused = storage.slot("unused pictures", Unused {}, shows_notice: false)

task drop_unused_pictures {
  await until project.is_ready
  stored = await Storage.files(key_prefix) else return
  keys = stored.map(((key, _)) => key).filter(key => not project.uses_picture(key))
  now = Clock.now()
  for key in @unused.change(it => it.sweep(keys, now)) { _ = await Storage.set_file(key, none) }
}
