// Where each band lies in the picture. The floor stays put, and each band presses the older ones
// down by its own thickness.
import shading { Rgb, rgb, smoothstep }
import ../rules/seabed { Layer, Seabed }
import ../rules/units { Column, column_count }

const height_of_a_unit: F32 = 0.000006

// This much carbon in a column reaches from the highest ground to the bottom of the picture.
const carbon_in_sight = 35_000

// Each band that's drawn can cost every pixel of mud a step.
const most_in_sight = 256

// The newest `count` bands press all the older ones out of the picture, in every column.
spec fn hide_the_rest(bed: Seabed, count: Int) -> Bool {
  0 <= count <= bed.bands.size and every column: Column {
    bed.bands[bed.bands.size - count..].sum(band => band.thickness[column]) >= carbon_in_sight
  }
}

// How many of the newest bands are drawn. Where they're thin, it takes more to fill the picture.
pub fn bands_in_sight(bed: Seabed) -> Size {
  claim result == min(bed.bands.size, most_in_sight) or hide_the_rest(bed, result)

  most = min(bed.bands.size, most_in_sight)
  var piles = [0; column_count]
  for count in 0..most {
    invariant every column: Column {
      piles[column] == bed.bands[bed.bands.size - count..].sum(band => band.thickness[column])
    }

    if piles.all(pile => pile >= carbon_in_sight) { return count }
    for column, carbon in bed.bands[bed.bands.size - 1 - count].thickness {
      piles[column] += carbon
    }
  }

  most
}

// Neighboring columns are blended, since pellets land at random and would make the edges ragged.
pub fn height_of(layer: Layer, column: Column) -> F32 {
  var blend: F32 = 0
  for away in -3..=3 {
    blend += F32(layer[(column + away).floor_mod(column_count)]) * F32(4 - away.abs())
  }

  blend / 16 * height_of_a_unit
}

// One band in one column.
pub data Stratum { height: F32, light: F32 }
pub Stratum is vector

// A row for each band that's shown, with the newest first.
pub fn buried(bed: Seabed) -> List<Stratum> {
  claim result.size == bands_in_sight(bed) * column_count
  claim every cell, stratum in result {
    (age, column) = (cell / column_count, cell % column_count)
    band = bed.bands[bed.bands.size - 1 - age]
    identical(stratum.height, height_of(band.thickness, column))
      and identical(stratum.light, F32(band.lighting[column]))
  }

  List.filled_by(bands_in_sight(bed) * column_count, cell => {
    (age, column) = (cell / column_count, cell % column_count)
    band = bed.bands[bed.bands.size - 1 - age]
    Stratum { height: height_of(band.thickness, column), light: F32(band.lighting[column]) }
  })
}

// A dark night leaves mud that's rich and dark, and a bright one leaves little but pale chalk.
pub fn color_of_night(light: F32) -> Rgb {
  rgb(0.012, 0.012, 0.028)
    .mix(rgb(0.05, 0.04, 0.075), smoothstep(600, 1500, light))
    .mix(rgb(0.27, 0.11, 0.07), smoothstep(1450, 2200, light))
    .mix(rgb(0.66, 0.58, 0.45), smoothstep(2100, 2800, light))
}
