// The canvas, and the loop that keeps it moving.
import browser
import ../rules/hole { hole_number }
import ../save/saved_game
import ../scene/brush { Brush, Pen }
import ../scene/camera { Camera, Lens }
import ../scene/light { light_on }
import ../scene/playback { Playback }
import ../scene/player { Stance }
import ../scene/scene { Scene }
import ../session
import ../sling

pub view Stage() {
  <canvas
    role="img"
    aria-label={
      if session.is_on_meadow { "The view across the meadow" } else { "The view down the hole" }
    }
    on.mount={await animate(element)}
    on.pointerdown={sling.take_hold(event)}
    on.pointermove={sling.pull(event)}
    on.pointerup={sling.let_go(event)}
    on.pointercancel={sling.cancel()}
    on.contextmenu={sling.cancel()}
  ></canvas>
}

fn animate(canvas: HTMLCanvasElement) {
  pen = canvas.get_context("2d") else return

  // Painting would hold up each step of the disk's answer, and with it the first move.
  await saved_game.wait_until_open()

  // Each hole opens with the camera coming down from above the trees.
  var camera = Camera { ..current_scene().best_camera(), setback: 40.0, height: 24.0 }
  var last_frame = await Window.next_frame()
  loop {
    now = await Window.next_frame()

    // A hidden tab gets no frames, so the gap is limited.
    seconds = min(now - last_frame, 250.0) / 1000.0
    last_frame = now
    session.pass_time(seconds)

    scene = current_scene()
    camera = camera.following(scene.best_camera(), seconds)
    light = light_on(hole_number(session.game.hole_index))
    scene.paint(Brush { pen, lens: fit_lens(canvas, pen, camera), light, time: now / 1000.0 })
  }
}

fn fit_lens(canvas: HTMLCanvasElement, pen: Pen, camera: Camera) -> Lens {
  (width, height) = (F64(max(canvas.client_width, 1)), F64(max(canvas.client_height, 1)))
  density = min(window.device_pixel_ratio, 2.0)
  (columns, rows) =
    ((width * density).to_int_clamped(1, 8192), (height * density).to_int_clamped(1, 8192))
  if canvas.width != columns { canvas.width = columns }
  if canvas.height != rows { canvas.height = rows }
  pen.set_transform(density, 0, 0, density, 0, 0)
  Lens(camera, width, height)
}

fn current_scene() -> Scene {
  playback = if session.flight_at_rest is some(flight) {
    Playback.finished(flight)
  } else {
    session.playback
  }

  color: Text = session.game.looks(session.in_hand).plastic.color
  (lie, heading) = match playback {
    some(shown) => (shown.flight.start(), shown.flight.heading)
    none => (session.venue.lie(), session.heading)
  }

  stance = Stance { place: lie.vector(), heading, release: session.release, color }
  Scene { venue: session.venue, stance, tracing: session.traced_path, playback }
}
