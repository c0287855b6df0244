import ./units { starlight, sunlight }

fn copepod(gut: Gut, meters_down: Int) -> Grazer {
  at = Position { place: 9000, depth: meters_down * meter }
  traits = Traits { kind: :copepod, visibility: 100, feeding_depth: 30 * meter }
  Grazer { traits, gut, at, came_from: at }
}

fn meters_after_swimming(take grazer: Grazer, surface: Light) -> Int {
  var dice = Dice(1)
  for _ in 0..30 { grazer.swim([surface; column_count], edit dice) }
  grazer.at.depth / meter
}

test "an animal rises to its food in the dark, and dives from the sun" {
  expect 27 <= meters_after_swimming(copepod(0, 400), starlight) <= 33
  expect 320 <= meters_after_swimming(copepod(0, 30), sunlight) <= 326
  expect 432 <= meters_after_swimming(copepod(full, 30), sunlight) <= 438
}

test "an animal that drifts off the right side comes back at the left" {
  var grazer = copepod(0, 30), dice = Dice(1)
  grazer.at.place = slice_width - 1
  for _ in 0..10 { grazer.swim([starlight; column_count], edit dice) }
  expect grazer.at.place < 600
}

test "a meal becomes pellets at depth, and never near the top" {
  var shallow = copepod(12, 199), deep = copepod(12, 350), falling = Pellets(), dice = Dice(1)
  for _ in 0..500 {
    shallow.digest(edit falling, edit dice)
    deep.digest(edit falling, edit dice)
  }

  expect (shallow.gut, deep.gut) == (12, 0)
  expect falling.sinking.map(pellet => (pellet.depth, pellet.carbon)) == [(3500, 8), (3500, 4)]
}

test "an animal that finds no food breathes its meal back into the air" {
  var grazer = copepod(5, 150), air: Size = 0, dice = Dice(1)
  for _ in 0..5000 { grazer.breathe(edit air, edit dice) }
  expect (grazer.gut, air) == (0, 5)
}
