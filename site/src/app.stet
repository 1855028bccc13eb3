import browser
import ./rules/geometry { at }
import ./rules/hole { Hole }
import ./scene/brush { Brush }
import ./scene/camera { Camera, Lens }
import ./scene/light { light_on }
import ./scene/scene { paint_scene }

fn paint(canvas: HTMLCanvasElement) {
  pen = canvas.get_context("2d") else return
  camera = Camera { subject: at(0.0, 0.0), heading: 0.0, setback: 11.0, height: 5.2 }
  paint_scene(
    Brush { pen, lens: Lens(camera, 960.0, 620.0), light: light_on(1), time: 0.0 },
    Hole(1, 0),
  )
}

view Page() {
  <canvas
    width="960"
    height="620"
    role="img"
    aria-label="The first hole"
    on.mount={paint(element)}
  ></canvas>
}
