// The world as it's first seen: a sunset with the moon nearly full, over a sea that has a past.
import ./rules/light_meter { LightMeter }
import ./rules/ocean { Ocean }
import ./rules/sky { Sky }
import ./rules/units { Lighting, day, hour }

// The nights that are already in the seabed.
pub const past_nights = 24
pub const minute = past_nights * day + 17 * hour + 30

// The ocean runs for this long unseen, so that the animals are moving and pellets are falling.
const warm_up = 70

pub fn first_sky() -> Sky { Sky { time_of_day: F32(minute % day) / day, phase: 0.41 } }

pub fn first_ocean(seed: u32, population: Size) -> Ocean {
  nights = List.filled_by(past_nights, night => light_of_night(past_nights - night))
  noon = earlier_light(minute % day - 12 * hour)
  var sea = Ocean.with_past(
    seed,
    population,
    minute - warm_up,
    earlier_light(warm_up),
    nights,
    daylight: noon,
  )
  for ago in reverse 0..warm_up { sea.step(earlier_light(ago)) }
  sea
}

// The ship has only just arrived, so its lamp plays no part.
fn earlier_light(minutes_ago: Int) -> Lighting {
  var earlier = Sky { ..first_sky(), is_lamp_lit: false }
  earlier.drift(F32(-minutes_ago))
  earlier.time_of_day = F32((minute - minutes_ago).floor_mod(day)) / day
  earlier.lighting()
}

fn light_of_night(days_ago: Int) -> Lighting {
  nightfall_ago = days_ago * day + minute % day - ocean.nightfall
  var meter = LightMeter()
  for hours in 0..=6 { meter.expose(earlier_light(nightfall_ago - hours * hour)) }
  meter.average()
}
