// The colors of the map and of heat.
import extra/tui { Color }
import ./heat { Heat }

pub data Rgb { red: u8, green: u8, blue: u8 }

pub fn rgb(red: u8, green: u8, blue: u8) -> Rgb { Rgb { red, green, blue } }

pub fn Rgb.color(self) -> Color { :rgb(@red, @green, @blue) }

pub fn Rgb.toward(self, other: Rgb, percent: Int) -> Rgb {
  rgb(
    mix(@red, other.red, percent),
    mix(@green, other.green, percent),
    mix(@blue, other.blue, percent),
  )
}

fn mix(from: Int, to: Int, percent: Int) -> u8 { u8(from + (to - from) * percent / 100) }

pub const black = rgb(0, 0, 0)
pub const white = rgb(255, 255, 255)

// Black or white, whichever can be read on this color.
pub fn Rgb.contrast(self) -> Rgb {
  if 3 * Int(@red) + 6 * Int(@green) + Int(@blue) > 1300 { black } else { white }
}

// There's no green in this, since people would read that as "go ahead".
const heat_stops = [
  rgb(56, 66, 130),
  rgb(122, 62, 146),
  rgb(196, 62, 110),
  rgb(238, 96, 52),
  rgb(252, 170, 40),
  rgb(255, 240, 150),
]

pub fn of_heat(heat: Heat) -> Rgb {
  stop = min(heat / 200, 4)
  heat_stops[stop].toward(heat_stops[stop + 1], (heat - stop * 200) / 2)
}

expect of_heat(0) == heat_stops[0] and of_heat(1000) == heat_stops[5]
