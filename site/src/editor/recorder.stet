// Exports the film. Each frame is painted and encoded in turn, and not captured as it plays, so the
// video has every frame however slow the computer is.
import browser
import icons { Icon }
import widgets/dialog
import widgets/toasts
import ../paint/frame { picture_height, picture_width }
import ../rules/film { Film }
import ../rules/timeline { frames_per_second, total_frames }
import ../rules/webm { Codec, Packet, Video }
import ./backdrop
import ./name_report
import ./player
import ./project

const bits_per_second = 8_000_000
const frames_per_key = 2 * frames_per_second

// Waiting for the encoder after this many keeps memory low, and lets the page show its progress.
const frames_per_batch = 10

var is_exporting = false
var open_encoder: VideoEncoder? = none
var packets = List<Packet>()
var frames_done = 0

pub view ExportButton() {
  <button
    class="primary"
    aria-label="Export video"
    disabled={project.film is none}
    on.click={@is_exporting = true}
  >
    <Icon name={icons.film}/>
    <span class="wide-only">"Export video"</span>
  </button>
  if @is_exporting {
    <dialog.AlertDialog aria-label="Exporting" on.close={finish()}>
      <h2>"Making the video"</h2>
      <progress aria-label="Frames done" max={total_frames} value={@frames_done}></progress>
      <p class="muted">
        "Frame {@frames_done} of {total_frames}, at {picture_width} × {picture_height}"
      </p>
      if project.film is some(film) and name_report.warning(film) is some(warning) {
        <p class="alert warning">"{warning}, which will be left out."</p>
      }
      <footer><button on.click={finish()}>"Cancel"</button></footer>
    </dialog.AlertDialog>
  }
}

task record {
  run while @is_exporting

  await export_video()
  finish()
}

fn export_video() {
  player.seek(player.frame)
  @frames_done = 0
  codec = await best_codec() else {
    toasts.show(
      "This browser can’t make a video. Try a recent Chrome, Edge or Firefox.",
      kind: :error,
    )
    return
  }

  await until backdrop.is_ready
  film = copy project.film else return
  video = await encode(film, backdrop.image, codec) catch _ { none }
  if video is some(made) {
    Files.download(Files.from_bytes(film.trek.file_name("webm"), "video/webm", webm.write(made)))
    toasts.show("The video is in your downloads.", kind: :success)
  } else {
    toasts.show("This browser’s encoder failed, so no video was made.", kind: :error)
  }
}

fn finish() {
  @is_exporting = false
  if @open_encoder.take() is some(encoder) and encoder.state != :closed { encoder.close() }
  @packets = []
}

fn best_codec() -> Codec? {
  if not window.supports("VideoEncoder") { return none }
  for codec in Codec.all {
    answer = await VideoEncoder.is_config_supported(
      codec: codec.web_name,
      width: picture_width,
      height: picture_height,
    ) catch _ {
      continue
    }

    if answer.supported == true { return codec }
  }

  none
}

// Returns none if the encoder dropped a frame, since the film would then be short.
fn encode(film: Film, ground: ImageBitmap?, codec: Codec) -> Video? {
  canvas = document.create_element("canvas")
  canvas.width = picture_width
  canvas.height = picture_height
  encoder = start_encoder(codec)
  @open_encoder = encoder

  for index in 0..total_frames {
    frame.paint(canvas, ground, film, index)
    picture = VideoFrame(canvas, timestamp: index * 1_000_000 / frames_per_second, alpha: :discard)
    encoder.encode(picture, key_frame: index % frames_per_key == 0)
    picture.close()
    if (index + 1) % frames_per_batch == 0 {
      await encoder.flush()
      @frames_done = index + 1
    }
  }

  if @packets.size != total_frames { return none }
  Video { codec, width: picture_width, height: picture_height, packets: replace(edit @packets, []) }
}

fn start_encoder(codec: Codec) -> VideoEncoder {
  listeners = VideoEncoderInit()
  listeners.on_output(chunk => {
    bytes = Uint8Array(chunk.byte_length)
    chunk.copy_to(bytes)
    @packets.push(Packet { bytes: bytes.list(), is_key: chunk.type == :key })
  })

  // An error also makes the next flush fail, and it's reported from there.
  listeners.on_error(_ => {})

  encoder = VideoEncoder(listeners)
  encoder.configure(
    codec: codec.web_name,
    width: picture_width,
    height: picture_height,
    bitrate: bits_per_second,
    framerate: frames_per_second,
  )
  encoder
}
