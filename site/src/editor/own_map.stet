// The Trek tab's controls for putting a picture of a real map in place of the invented landscape.
import browser
import icons { Icon }
import uploads
import widgets/toasts
import ./framing { Framing }
import ./project

pub view OwnMap() {
  var chosen: File? = none

  action choose(file: File) {
    restart if running

    _ = await window.create_image_bitmap(file) catch _ {
      toasts.show("{Files.name(file)} isn’t a picture that this browser can read.", kind: :error)
      return
    }

    @chosen = file
  }

  <fieldset>
    <legend>"Background"</legend>
    <p class="muted">
      if project.trek.picture is none {
        "This landscape is invented to suit your heights. To show the real ground, draw on a map of your own."
      } else {
        "Your picture is kept in this browser, and goes into a saved file."
      }
    </p>
    <div class="row">
      <uploads.FileButton
        accept="image/*"
        multiple={false}
        on.files={for file in value { choose(file) }}
      >
        <Icon name={icons.image}/>
        "Choose a picture"
      </uploads.FileButton>
      if project.trek.picture is not none {
        <button class="ghost" on.click={project.change(trek => trek.picture = none)}>
          "Remove it"
        </button>
      }
    </div>
  </fieldset>
  if @chosen is some(file) { <Framing file={file} on.close={@chosen = none}/> }
}
