import ../opening
import ../rules/units { hour }

fn play_until(edit world: World, minute: Size) {
  while world.ocean.minute < minute { world.advance(0.04) }
}

test "a minute that's played again under another sky isn't drawn from the old copy" {
  minute = opening.minute + hour
  var world = World(1, population: 100)
  play_until(edit world, minute)
  var artist = Painter(world)
  artist.catch_up(world)

  world.rewind(minute)
  world.sky.cloud_count = 6
  play_until(edit world, minute)
  var fresh = Painter(world)
  fresh.catch_up(world)
  expect swarm.words_on_gpu(artist.animals) != swarm.words_on_gpu(fresh.animals)

  artist.catch_up(world)
  expect swarm.words_on_gpu(artist.animals) == swarm.words_on_gpu(fresh.animals)
}
