// Where the sun is, and how strongly it shines on level ground.
import math { tau }
import time { Date }
import ./daytime { Time, TimeOfDay, day, hour }

pub type Degrees = Decimal(2)

// North of the equator is positive.
pub type Latitude = Degrees where -90 <= it <= 90

// `noon` is when the sun is highest by the owner's clock.
pub data Almanac { date: Date, latitude: Latitude, noon: TimeOfDay = 12 * hour }

// The direction to the sun, as a vector of length 1.
pub data Sun { east: F64, north: F64, up: F64 }

const day_number_of_2000 = 10_957

// The sine of the sun's angle north of the equator, by the Astronomical Almanac's short formula.
// `days` counts from noon on 1 January 2000.
fn sine_of_declination(days: F64) -> F64 {
  anomaly = (357.528 + 0.985_600_3 * days).floor_mod(360.0).to_radians()
  mean_longitude = (280.460 + 0.985_647_4 * days).floor_mod(360.0)
  longitude = mean_longitude + 1.915 * anomaly.sin() + 0.020 * (2.0 * anomaly).sin()
  (23.439).to_radians().sin() * longitude.to_radians().sin()
}

pub fn Almanac.sun(self, time: Time) -> Sun {
  days_past_noon = F64(time - @noon) / F64(day)
  sin_tilt = sine_of_declination(F64(@date.day_number() - day_number_of_2000) + days_past_noon)
  cos_tilt = (1.0 - sin_tilt * sin_tilt).sqrt()
  turn = days_past_noon.floor_mod(1.0) * tau
  latitude = (F64(@latitude.units) / 100.0).to_radians()
  Sun {
    east: -cos_tilt * turn.sin(),
    north: latitude.cos() * sin_tilt - latitude.sin() * cos_tilt * turn.cos(),
    up: latitude.sin() * sin_tilt + latitude.cos() * cos_tilt * turn.cos(),
  }
}

pub fn Sun.is_up(self) -> Bool { @up > 0.0 }

// Degrees above the horizon.
pub fn Sun.elevation(self) -> F64 { @up.atan2(@east.hypot(@north)).to_degrees() }

// Degrees clockwise from north.
pub fn Sun.azimuth(self) -> F64 { @east.atan2(@north).to_degrees().floor_mod(360.0) }

// Light on level ground, in thousandths of what an overhead sun gives in the open.
pub type Light = Int where 0 <= it <= 1000

// The part of that which comes from the rest of a clear sky, and so reaches the shade too.
const sky_share = 0.12

pub fn Sun.light_in_shade(self) -> Light {
  if @is_up() { (1000.0 * sky_share * @up).to_int_clamped(0, 1000) } else { 0 }
}

// A low sun's beam is spread thin, and is dimmed by the air it crosses (Meinel's formula).
pub fn Sun.light_in_open(self) -> Light {
  if not @is_up() { return 0 }
  through_air = (0.7).pow((1.0 / @up).pow(0.678) - 1.0)
  (1000.0 * @up * (sky_share + (1.0 - sky_share) * through_air)).to_int_clamped(0, 1000)
}
