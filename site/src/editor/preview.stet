// The picture of the current frame.
import browser
import ../paint/frame { picture_height, picture_width }
import ../rules/film { Film }
import ./backdrop
import ./player
import ./project

pub view Preview() {
  task repaint {
    restart on project.film, player.frame, backdrop.version

    await next_draw()
    canvas = document.element("canvas#preview")
    frame.paint(canvas, backdrop.image, project.film, player.frame)
  }

  <canvas
    id="preview"
    width={picture_width}
    height={picture_height}
    role="img"
    aria-label={if project.film is some(film) { describe(film) } else { "An empty map" }}
  ></canvas>
}

fn describe(film: Film) -> Text {
  shot = film.shot(player.frame)
  "Day {shot.day} · {film.caption(shot)} · {shot.marker.figures()}"
}
