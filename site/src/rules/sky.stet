// The sun, the moon, the clouds and the ship's lamp, and the light that they put on the sea.
//
// Here `x` runs from 0.0 to 1.0 across the slice.
import math { tau }
import shading { cos, fract, mix, saturate, sin, smoothstep }
import ./units {
  Lighting, brightest, column_count, day, full_moonlight, starlight, sunlight, tenfold,
}

// A short month lets a class see a whole one in eight minutes.
pub const nights_in_month = 8

pub const most_clouds = 6
pub type CloudCount = Int where 0 <= it <= most_clouds
pub type CloudId = Int where 0 <= it < most_clouds

const lamplight = 4000
const cloud_shade = 850

// `altitude` runs from 0.0 to 1.0, and `reach` is half of the cloud's width.
pub data Cloud { x: F32, altitude: F32, reach: F32 }

const first_clouds: [Cloud; most_clouds] = [
  Cloud { x: 0.3, altitude: 0.5, reach: 0.11 },
  Cloud { x: 0.47, altitude: 0.7, reach: 0.075 },
  Cloud { x: 0.8, altitude: 0.58, reach: 0.11 },
  Cloud { x: 0.13, altitude: 0.62, reach: 0.11 },
  Cloud { x: 0.63, altitude: 0.53, reach: 0.12 },
  Cloud { x: 0.96, altitude: 0.48, reach: 0.11 },
]

// `time_of_day` and `phase` run from 0.0 to 1.0, starting at midnight and at the new moon. Only the
// first `cloud_count` clouds are in the sky.
pub data Sky {
  time_of_day: F32,
  phase: F32,
  clouds: [Cloud; most_clouds] = first_clouds,
  cloud_count: CloudCount = 2,
  ship_x: F32 = 0.7,
  is_lamp_lit: Bool = true,
}

// Where the sun or the moon stands. Its `altitude` is below 0.0 once it has set.
pub data Bearing { x: F32, altitude: F32 }

// The sun and the moon rise and set this far from the middle.
pub const orbit_reach: F32 = 0.44

fn bearing_at(turn: F32) -> Bearing {
  Bearing { x: 0.5 - orbit_reach * sin(turn * tau), altitude: -cos(turn * tau) }
}

pub fn Sky.sun(self) -> Bearing { bearing_at(@time_of_day) }

// The phase is how far the moon trails the sun, so a full moon rises at sunset.
pub fn Sky.moon(self) -> Bearing { bearing_at(@time_of_day - @phase) }

// How much of the moon's face is lit, from 0.0 to 1.0.
pub fn Sky.fullness(self) -> F32 { saturate(0.5 - 0.5 * cos(@phase * tau)) }

// Puts the moon at the point of its orbit that's in this direction, which changes its phase.
pub fn Sky.move_moon(edit self, to: Bearing) {
  turn = ((0.5 - to.x) / orbit_reach).atan2(-to.altitude) / tau
  @phase = fract(@time_of_day - turn)
}

// The ship steams slowly into the wind, which is faster higher up.
pub fn Sky.drift(edit self, minutes: F32) {
  @phase = fract(@phase + minutes / F32(nights_in_month * day))
  @ship_x = fract(@ship_x - minutes * 0.0001)
  for edit cloud in @clouds { cloud.x = fract(cloud.x + minutes * cloud.altitude * 0.0002) }
}

// The shorter way from one x to another, since the slice wraps around.
pub fn offset(from: F32, to: F32) -> F32 { fract(to - from + 0.5) - 0.5 }

// How much cloud is overhead, where 1.0 is the middle of one cloud.
pub fn Sky.cover(self, x: F32) -> F32 {
  var cover: F32 = 0
  for cloud in @clouds[..@cloud_count] {
    cover += smoothstep(1.15, 0.25, offset(cloud.x, x).abs() / cloud.reach)
  }

  min(cover, 1.3)
}

// The light from the sun, the moon and the stars. Moonlight is a little brighter under the moon.
pub fn Sky.natural_light(self, x: F32) -> F32 {
  (sun, moon) = (@sun(), @moon())
  sunshine = smoothstep(-0.68, 0.3, sun.altitude) * (0.9 + 0.1 * sun.altitude)
  moonshine =
    smoothstep(-0.12, 0.4, moon.altitude) * @fullness().sqrt() * (1 - 0.3 * (x - moon.x).powi(2))
  clear_sky = max(mix(starlight, sunlight, sunshine), mix(starlight, full_moonlight, moonshine))
  clear_sky - cloud_shade * @cover(x)
}

pub fn Sky.lamp_light(self, x: F32) -> F32 {
  if @is_lamp_lit { max(lamplight - (offset(@ship_x, x) * 400).powi(2), 0) } else { 0 }
}

// Two lights together, on the logarithmic scale.
fn together(a: F32, b: F32) -> F32 {
  max(a, b) + tenfold * (1 + F32(10).pow(-(a - b).abs() / tenfold)).log10()
}

pub fn middle_of(column: Int) -> F32 { (F32(column) + 0.5) / column_count }

pub fn Sky.lighting(self) -> Lighting {
  var lighting: Lighting = [0; column_count]
  for column in 0..column_count {
    x = middle_of(column)
    lighting[column] = together(@natural_light(x), @lamp_light(x)).to_int_clamped(0, brightest)
  }

  lighting
}
