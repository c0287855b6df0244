import shading { vec2 }
import ./rules/units { Lighting }

test "a spot in the mud reads as the night that left it, with the newest on top" {
  var half_lit: Lighting = [1500; column_count]
  half_lit[..128].fill(2700)
  sea = Ocean.with_past(1, 0, 0, half_lit, [[1000; column_count], half_lit, [1500; column_count]])

  // A dark night's band is about 0.012 high, and a moonlit one's 0.005.
  found = [F32(-0.002), 0.007, 0.015, 0.025, 0.05].map(
    below => night_at(Spot { at: vec2(0.5, ground_y(0.25) + below), width: 2 }, sea)
  )
  expect found.map(night => night?.number) == [none, 3, 2, 1, none]
  expect found.filter_map(night => night?.light).map(light => describe(light))
    == ["Dark", "Bright", "Very dark"]
  expect Night.of(sea.seabed.bands[1], 1).light == 2100
}

test "in a deep seabed, the nights read in order, all the way to the bottom of the picture" {
  // Some 42 of these thin bands fill the picture. With more, the oldest are left out.
  count = each(42..=120)
  nights: List<Lighting> = List.filled_by(count, k => [2500 + k * 37 % 400; column_count])
  sea = Ocean.with_past(1, 0, 0, nights[0], nights)
  layers = sea.seabed.bands.map(band => band.thickness) + [sea.seabed.fresh]

  var top = ground_y(0.25)
  for index in reverse 0..count {
    if top > 1 { break }
    bottom = top + height_of(layers[index], 64)
    for y in [top + 0.0001, bottom - 0.0001] {
      expect night_at(Spot { at: vec2(0.5, y), width: 2 }, sea)
        == Night { number: index + 1, light: nights[index][64], carbon: layers[index].sum() }
    }

    top = bottom
  }

  expect top > 1
}

// Some 20 usual bands fill the picture. These are far more, but under the lamp they're very thin.
test "old bands stay in the picture under a lamp that's kept in one place for 50 nights" {
  starlit: Lighting = [1500; column_count]
  var lamplit = copy starlit
  lamplit[48..80].fill(4000)
  nights = List.filled(24, starlit) + List.filled(50, lamplit)
  sea = Ocean.with_past(1, 0, 0, lamplit, nights)
  expect night_at(Spot { at: vec2(0.5, ground_y(0.25) + 0.005), width: 2 }, sea)?.number == 24
}

test describe {
  units.starlight - units.tenfold      => "Very dark"
  units.starlight                      => "Dark"
  units.starlight + units.tenfold      => "Dim"
  units.full_moonlight                 => "Bright"
  units.full_moonlight + units.tenfold => "Very bright"
}

// A band only knows how much light there was, and the same light can have different sources.
test "a band's word never names a source of light" {
  for light in 0..=units.brightest {
    word = describe(light).lower_ascii()
    expect not ["sun", "moon", "star", "lamp"].any(source => word.contains(source))
  }
}
