// The sky, and the hills along the horizon. They're so far off that only turning moves them.
import browser
import math { pi, tau }
import ./brush { Brush, scatter }
import ./light { rgb }

pub fn paint_sky(brush: Brush) {
  (pen, lens, light) = (brush.pen, brush.lens, brush.light)
  glow = pen.create_linear_gradient(0, 0, 0, lens.horizon)
  glow.add_color_stop(0, light.sky.css())
  glow.add_color_stop(0.8, light.haze.css())
  pen.fill_style = glow
  pen.fill_rect(0, 0, lens.width, lens.horizon + 1.0)

  paint_sun(brush)
  for cloud in 0..16 { paint_cloud(brush, F64(cloud)) }
  paint_hills(brush, 0.075, 260.0)
  paint_hills(brush, 0.035, 190.0)
}

fn column_of(brush: Brush, heading: F64) -> F64 {
  turn = (heading - brush.lens.camera.heading + pi).floor_mod(tau) - pi
  brush.lens.width / 2.0 + turn * brush.lens.focal_length
}

fn paint_sun(brush: Brush) {
  size = brush.lens.focal_length
  x = column_of(brush, brush.light.sun_heading)
  y = brush.lens.horizon - brush.light.sun_height * size
  halo = brush.pen.create_radial_gradient(x, y, 0, x, y, size * 0.3)
  halo.add_color_stop(0, "#fff3cfcc")
  halo.add_color_stop(1, "#fff3cf00")
  brush.pen.fill_style = halo
  brush.pen.fill_rect(0, 0, brush.lens.width, brush.lens.horizon)
  brush.oval("#fffbe8", x, y, size * 0.034, size * 0.034)
}

fn paint_cloud(brush: Brush, cloud: F64) {
  size = brush.lens.focal_length * (0.03 + 0.035 * scatter(cloud, 1.0))
  x = column_of(brush, (cloud + scatter(cloud, 2.0)) * tau / 16.0 + brush.time * 0.003)
  y = brush.lens.horizon - brush.lens.focal_length * (0.15 + 0.17 * scatter(cloud, 3.0))
  brush.fill(brush.light.haze.mixed(rgb(0xffffff), 0.6).css(opacity: 0.6), () => {
    brush.add_oval(x, y, size * 1.7, size * 0.24)
    brush.add_oval(x - size * 0.4, y - size * 0.22, size * 0.7, size * 0.36)
    brush.add_oval(x + size * 0.5, y - size * 0.14, size * 0.6, size * 0.26)
  })
}

fn paint_hills(brush: Brush, rise: F64, depth: F64) {
  lens = brush.lens
  var ridge: List<(F64, F64)> = [(lens.width, lens.horizon + 1.0), (0.0, lens.horizon + 1.0)]
  for step in 0..=60 {
    x = lens.width * F64(step) / 60.0
    heading = lens.camera.heading + (x - lens.width / 2.0) / lens.focal_length + depth
    swell = 1.0 + 0.4 * (heading * 5.0).sin() + 0.18 * (heading * 13.0).sin()
    ridge.push((x, lens.horizon - rise * swell * lens.focal_length))
  }

  brush.polygon(brush.light.shade(rgb(0x2f6070), depth: depth), ridge)
}
