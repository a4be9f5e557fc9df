// The ground that the route is drawn on.
import browser
import worker
import ../rules/stage { map_height, stage_width }
import ../rules/terrain { Sample }
import ./project

pub var image: ImageBitmap? = none

// This counts the images, since two handles can't be compared.
pub var version = 0

live samples = if project.film is some(film) { terrain.samples(film) } else { List<Sample>() }

task grow_landscape {
  restart on @samples

  // Waiting lets a drag or a run of typing finish first.
  if @image is not none { await sleep(250ms) }
  wanted = @samples
  pixels = await worker.run(() => terrain.pixels(wanted)) else return
  @image =
    await window.create_image_bitmap(ImageData(Uint8ClampedArray(pixels), stage_width, map_height))
  @version += 1
}
