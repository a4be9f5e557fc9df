// The ground that the route is drawn on.
import browser
import worker
import ../rules/stage { map_height, stage_width }
import ../rules/terrain { Sample }
import ./picture_store
import ./project

const not_here = "This trek’s map picture isn’t in this browser, so the landscape is invented."

type Source = picture(key: Text) | landscape(List<Sample>)

pub var image: ImageBitmap? = none

// This counts the images, since two handles can't be compared.
pub var version = 0

var shown: Source? = none

live source: Source = if project.trek.picture is some(key) and not picture_store.lost.has(key) {
  :picture(key)
} else {
  :landscape(project.film.map(film => terrain.samples(film)) else [])
}

pub live is_ready = @shown == @source

task prepare {
  run while project.is_ready
  restart on @source

  wanted = copy @source
  made = match wanted {
    :picture(key) =>
      await picture_store.read_image(key) else return picture_store.report_lost(key, not_here)
    :landscape(samples) => await grow(samples)
  }

  (@image, @shown) = (made, some(wanted))
  @version += 1
}

fn grow(samples: List<Sample>) -> ImageBitmap? {
  // Waiting lets a drag or a run of typing finish first.
  if @image is not none { await sleep(250ms) }
  pixels = try await worker.run(() => terrain.pixels(samples))
  await window.create_image_bitmap(ImageData(Uint8ClampedArray(pixels), stage_width, map_height))
}
