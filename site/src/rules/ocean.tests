import ./units { Light, column_count, full_moonlight, meter, starlight, sunlight }

fn run(edit ocean: Ocean, light: Light, minutes: Int) {
  for _ in 0..minutes { ocean.step([light; column_count]) }
}

// An ocean that has had a day of sun, and is at its first nightfall.
fn at_nightfall() -> Ocean {
  var ocean = Ocean(1, 2000, nightfall - 8 * hour, [sunlight; column_count])
  run(edit ocean, sunlight, 8 * hour - 1)
  ocean
}

test "the animals rise at night to feed, and carry the carbon down by day" {
  var ocean = at_nightfall()
  expect ocean.grazers.all(animal => animal.at.depth > 250 * meter and animal.gut == 0)

  run(edit ocean, starlight, 8 * hour)
  expect ocean.grazers.all(animal => animal.at.depth < 110 * meter)
  expect carbon_in(ocean.grazers) > 2000 * 5
  expect ocean.pellets.carbon() == 0 and ocean.seabed.carbon == 0

  run(edit ocean, sunlight, 12 * hour)
  expect ocean.seabed.carbon > 2000 * 2
}

test "a bright night leaves a thinner band than a dark one, and each records its light" {
  var ocean = at_nightfall()
  for light in [starlight, full_moonlight] {
    run(edit ocean, light, 8 * hour)
    run(edit ocean, sunlight, 16 * hour)
  }

  run(edit ocean, starlight, 1)
  [_, dark, bright] = ocean.seabed.bands else panic("there should be three bands")
  expect 0 < bright.carbon() < dark.carbon() * 3 / 4
  expect (dark.lighting[0], bright.lighting[0]) == (starlight, full_moonlight)
}

test "every animal is in just one shift" (population: u8) {
  ocean = Ocean(1, population, 0, [starlight; column_count])
  var next = 0
  for shift in 0..shift_count {
    (first, end) = ocean.bounds_of(shift)
    expect first == next
    for index in first..end { expect ocean.shift_of(index) == shift }
    next = end
  }

  expect next == population
}

test "an ocean that's been packed goes on just as the original does" {
  var ocean = at_nightfall()
  run(edit ocean, starlight, 8 * hour)
  run(edit ocean, sunlight, 4 * hour)
  expect ocean.pellets.carbon() > 0

  var twin = ocean.pack().unpack()
  run(edit ocean, sunlight, hour)
  run(edit twin, sunlight, hour)
  expect twin == ocean
}
