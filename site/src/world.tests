import ./rules/units { column_count, hour, meter }

fn run_for(edit world: World, seconds: Int) {
  for _ in 0..seconds * 4 { world.advance(0.25) }
}

fn average_meters_down(world: World) -> Int {
  world.ocean.grazers.sum(animal => animal.at.depth) / world.ocean.grazers.size / meter
}

test "under a clear sky, the animals are up by midnight and have left the algae by sunrise" {
  var world = World(1, population: 1000)
  world.sky.cloud_count = 0  // The hungriest linger in a cloud's shadow.
  run_for(edit world, 14)
  expect average_meters_down(world) < 120

  while world.sky.sun().altitude < 0 { world.advance(0.1) }
  expect world.ocean.grazers.all(animal => animal.at.depth > 120 * meter)
}

test "a band has the light that the sky gave each column from 21:00 until 03:00" {
  var world = World(1, population: 0), seen = List<units.Lighting>()
  nightfall = opening.past_nights * day + 21 * hour
  while world.ocean.minute < nightfall + day {
    // The viewer changes the sky partway through the night.
    if world.ocean.minute == nightfall + 2 * hour {
      (world.sky.ship_x, world.sky.cloud_count) = (0.1, 4)
    }

    world.advance(1.0 / minutes_per_second)
    if nightfall <= world.ocean.minute < nightfall + 6 * hour { seen.push(world.sky.lighting()) }
  }

  band = world.ocean.seabed.bands[opening.past_nights]
  expect seen.size == 360
  for column in 0..column_count {
    expect band.lighting[column] == seen.sum(lighting => lighting[column]) / 360
  }

  // The light was uneven, so a column that got another's reading would show.
  expect band.lighting.any(light => light < 2000) and band.lighting.any(light => light > 3200)
}
