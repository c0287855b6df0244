test "the world opens with carbon in every pool" {
  sea = first_ocean(1, 500)
  expect sea.minute == minute
  expect sea.algae.carbon() > 0 and ocean.carbon_in(sea.grazers) > 0 and sea.pellets.carbon() > 0
}

test "the old bands follow the moon, which was new about three nights ago" {
  seabed = first_ocean(1, 0).seabed

  // Last night's sediment hasn't been buried yet.
  expect seabed.bands.size == past_nights - 1
  (new_moon, full_moon) = (seabed.bands[past_nights - 4], seabed.bands[past_nights - 8])
  expect new_moon.lighting.max() == units.starlight
  expect full_moon.lighting.any(light => light > 2500)
  expect full_moon.carbon() < new_moon.carbon() * 4 / 5
}
