// The seabed, read as a record of the nights.
import fields
import ./hand { Spot }
import ./opening { past_nights }
import ./picture/layout { ground_y }
import ./picture/strata { bands_in_sight, height_of }
import ./rules/ocean { Ocean }
import ./rules/seabed { Band }
import ./rules/units { column_count }

// Nights are numbered from 1, at the bottom.
pub data Night { number: Int, light: Int, carbon: Int }
pub Night is fields.Fields

pub spec fn Night.describes(self, band: Band, index: Int) -> Bool {
  @number == index + 1 and @carbon == band.thickness.sum() and @light == band.lighting.sum() / 256
}

pub fn Night.of(band: Band, index: Size) -> Night {
  claim result.describes(band, index)

  Night { number: index + 1, light: band.lighting.sum() / column_count, carbon: band.carbon() }
}

// A buried band never changes, so only the new ones have to be read.
pub fn read_new_bands(edit nights: List<Night>, bands: [Band]) {
  claim nights.size == max(old nights.size, bands.size)
  claim every index, night in nights {
    if index < old nights.size {
      night == old nights[index]
    } else {
      night.describes(bands[index], index)
    }
  }

  for index in nights.size..bands.size { nights.push(Night.of(bands[index], index)) }
}

pub fn Night.is_estimated(self) -> Bool { @number <= past_nights }

// A band only knows how much light there was, and not whether the moon or the lamp gave it.
pub table describe(light: Int) -> Str {
  0..=1099    => "Very dark"
  1100..=1699 => "Dark"
  1700..=2199 => "Dim"
  2200..=2799 => "Bright"
  else        => "Very bright"
}

// The night whose band is drawn at this spot, with the light that it had just there.
pub fn night_at(spot: Spot, sea: Ocean) -> Night? {
  x = spot.at.x / spot.width
  var below = spot.at.y - ground_y(x)
  if below < 0 { return none }

  column = (x * column_count).to_int_clamped(0, column_count - 1)
  buried = sea.seabed.bands
  fresh = Band { thickness: sea.seabed.fresh, lighting: sea.night_light.average() }
  for index in reverse buried.size - bands_in_sight(sea.seabed)..=buried.size {
    band = buried.get(index) else fresh
    below -= height_of(band.thickness, column)
    if below < 0 {
      return Night { ..Night.of(band, index), light: band.lighting[column] }
    }
  }

  none
}
