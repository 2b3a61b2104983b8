// The sponge's color turns once around the wheel in nine levels, so each size has its own.

pub const night = "#0d0b1c"
pub const alarm = "#ff3b4e"
pub const steel = "#d5d6e8"
pub const dew = "#5cc8ff"
pub const mint = "#6dffb4"

pub data Palette {
  face: Text,
  crumb: Text,
  floor: Text,
  wall: Text,
  ceiling: Text,
  back: Text,
  far: Text,
  ink: Text,
  shadow: Text,
}

// `depth` can be between two levels, during a zoom.
pub fn Palette.at(depth: F64) -> Palette {
  hue = (84.0 - depth * 40.0).floor_mod(360.0)
  Palette {
    face: shade(0.8, 0.125, hue),
    crumb: shade(0.92, 0.08, hue),
    floor: shade(0.47, 0.1, hue - 22.0),
    wall: shade(0.37, 0.085, hue - 34.0),
    ceiling: shade(0.29, 0.07, hue - 46.0),
    back: shade(0.18, 0.04, 285.0),
    far: shade(0.218, 0.052, 288.0),
    ink: shade(0.4, 0.12, hue - 40.0),
    shadow: shade(0.42, 0.16, hue - 55.0),
  }
}

fn shade(lightness: F64, chroma: F64, hue: F64) -> Text {
  "oklch({lightness} {chroma} {hue.to_fixed(1)})"
}
