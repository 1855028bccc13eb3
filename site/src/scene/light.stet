// A round takes one day. The first hole is played at dawn, and the last at sunset.

pub data Color { red: F64, green: F64, blue: F64 }
pub Color is vector

pub fn rgb(hex: Int) -> Color {
  Color { red: F64(hex >> 16), green: F64((hex >> 8) & 255), blue: F64(hex & 255) }
}

pub fn Color.mixed(self, other: Color, share: F64) -> Color { self + (other - self) * share }

pub fn Color.css(self, opacity: F64 = 1.0) -> Text {
  "rgba({channel(@red)},{channel(@green)},{channel(@blue)},{opacity})"
}

fn channel(level: F64) -> Int { level.to_int_clamped(0, 255) }

pub data Light {
  sky: Color,
  haze: Color,
  // Everything on the ground is mixed with this much of the tint.
  tint: Color,
  tint_share: F64,
  // These two are in radians.
  sun_heading: F64,
  sun_height: F64,
}

const dawn = Light {
  sky: rgb(0x8fbfdc),
  haze: rgb(0xffe6bd),
  tint: rgb(0xffc27d),
  tint_share: 0.08,
  sun_heading: 0.07,
  sun_height: 0.17,
}

const noon = Light {
  sky: rgb(0x4fa3e3),
  haze: rgb(0xdaf0ee),
  tint: rgb(0xffffff),
  tint_share: 0.0,
  sun_heading: 0.0,
  sun_height: 0.6,
}

const sunset = Light {
  sky: rgb(0x5b549e),
  haze: rgb(0xffae7d),
  tint: rgb(0x5c2d5e),
  tint_share: 0.27,
  sun_heading: -0.06,
  sun_height: 0.12,
}

pub fn light_on(hole_number: Int) -> Light {
  end_of_day = if hole_number < 5 { dawn } else { sunset }
  share = (F64(hole_number - 5) / 4.0).powi(2)
  Light {
    sky: noon.sky.mixed(end_of_day.sky, share),
    haze: noon.haze.mixed(end_of_day.haze, share),
    tint: end_of_day.tint,
    tint_share: end_of_day.tint_share * share,
    sun_heading: end_of_day.sun_heading,
    sun_height: noon.sun_height + (end_of_day.sun_height - noon.sun_height) * share,
  }
}

// How a color looks in this light, from so many meters away.
pub fn Light.shade(self, color: Color, depth: F64 = 0.0) -> Text {
  haziness = 1.0 - (-max(0.0, depth - 18.0) / 170.0).exp()
  color.mixed(@tint, @tint_share).mixed(@haze, haziness).css()
}
