import ./rules/units { meter }

fn run_for(edit world: World, seconds: Int) {
  for _ in 0..seconds * 4 { world.advance(0.25) }
}

fn average_meters_down(world: World) -> Int {
  world.ocean.grazers.sum(animal => animal.at.depth) / world.ocean.grazers.size / meter
}

test "under a clear sky, the animals are up by midnight and have left the algae by sunrise" {
  var world = World(1, population: 1000)
  world.sky.cloud_count = 0  // The hungriest linger in a cloud's shadow.
  run_for(edit world, 14)
  expect average_meters_down(world) < 120

  while world.sky.sun().altitude < 0 { world.advance(0.1) }
  expect world.ocean.grazers.all(animal => animal.at.depth > 120 * meter)
}
