import shading { vec2 }
import ./rules/units { Lighting }

test "a spot in the mud reads as the night that left it, with the newest on top" {
  var half_lit: Lighting = [1500; column_count]
  half_lit[..128].fill(2700)
  sea = Ocean.with_past(1, 0, 0, half_lit, [[1000; column_count], half_lit, [1500; column_count]])

  // A dark night's band is about 0.012 high, and a moonlit one's 0.005.
  found = [F32(-0.002), 0.007, 0.015, 0.025, 0.05].map(
    below => night_at(Spot { at: vec2(0.5, ground_y(0.25) + below), width: 2 }, sea)
  )
  expect found.map(night => night?.number) == [none, 3, 2, 1, none]
  expect found.filter_map(night => night?.light).map(light => describe(light))
    == ["Starlit", "Moonlit", "Overcast"]
  expect Night.of(sea.seabed.bands[1], 1).light == 2100
}
