import ./record { Night, describe }
import ./rules/sky { CloudCount }
import ./rules/units { column_count, hour, meter }

fn run_for(edit world: World, seconds: Int) {
  for _ in 0..seconds * 4 { world.advance(0.25) }
}

fn average_meters_down(world: World) -> Int {
  world.ocean.grazers.sum(animal => animal.at.depth) / world.ocean.grazers.size / meter
}

test "under a clear sky, the animals are up by midnight and have left the algae by sunrise" {
  var world = World(1, population: 1000)
  world.sky.cloud_count = 0  // The hungriest linger in a cloud's shadow.
  run_for(edit world, 14)
  expect average_meters_down(world) < 120

  while world.sky.sun().altitude < 0 { world.advance(0.1) }
  expect world.ocean.grazers.all(animal => animal.at.depth > 120 * meter)
}

test "a band has the light that the sky gave each column from 21:00 until 03:00" {
  var world = World(1, population: 0), seen = List<units.Lighting>()
  nightfall = opening.past_nights * day + 21 * hour
  while world.ocean.minute < nightfall + day {
    // The viewer changes the sky partway through the night.
    if world.ocean.minute == nightfall + 2 * hour {
      (world.sky.ship_x, world.sky.cloud_count) = (0.1, 4)
    }

    world.advance(1.0 / minutes_per_second)
    if nightfall <= world.ocean.minute < nightfall + 6 * hour { seen.push(world.sky.lighting()) }
  }

  band = world.ocean.seabed.bands[opening.past_nights]
  expect seen.size == 360
  for column in 0..column_count {
    expect band.lighting[column] == seen.sum(lighting => lighting[column]) / 360
  }

  // The light was uneven, so a column that got another's reading would show.
  expect band.lighting.any(light => light < 2000) and band.lighting.any(light => light > 3200)
}

// ## When a bright night leaves a thinner band

// The page's own world, with its controls set as it opens.
fn full_world(clouds: CloudCount, is_lamp_lit: Bool) -> World {
  var world = World(1)
  (world.sky.cloud_count, world.sky.is_lamp_lit) = (clouds, is_lamp_lit)
  world
}

// Plays on until this night has been buried.
fn night(edit world: World, number: Int) -> Night {
  while world.ocean.seabed.bands.size < number { world.advance(0.1) }
  Night.of(world.ocean.seabed.bands[number - 1], number - 1)
}

test "the first full moon leaves about as much as next month's" {
  set_time_limit(8m)
  var world = full_world(2, false)
  (first, next) = (night(edit world, 25), night(edit world, 33))
  expect next.carbon * 90 / 100 <= first.carbon <= next.carbon * 110 / 100
}

test "from the same dusk, a full moon leaves a thinner band than a new one, however cloudy it is" {
  set_time_limit(8m)
  var dark = full_world(each(0..=6), each(false, true))
  run_for(edit dark, 60)  // This gives the clouds a day to thin the algae.
  var bright = copy dark
  (dark.sky.phase, bright.sky.phase) = (0, 0.5)

  (moonless, moonlit) = (night(edit dark, 26), night(edit bright, 26))
  expect moonlit.light > moonless.light + 500
  expect 0 < moonlit.carbon < moonless.carbon * 9 / 10
}

test "under two clouds or fewer, a month's full moons leave thinner bands than all its dark nights" {
  set_time_limit(8m)
  var world = full_world(each(0..=2), each(false, true))
  moonlit = [night(edit world, 25), night(edit world, 26)]
  for number in 28..=31 {
    dark = night(edit world, number)
    for bright in moonlit {
      expect bright.light > dark.light + 500
      expect 0 < bright.carbon < dark.carbon * 9 / 10
    }
  }
}

test "after cloudy days there are so few algae that a dark night can leave the thinner band" {
  set_time_limit(8m)
  var world = full_world(6, true)
  algae_at_first = world.ocean.algae.carbon()
  run_for(edit world, 3 * 60)
  expect world.ocean.algae.carbon() < algae_at_first * 4 / 5

  (bright, dark) = (night(edit world, 25), night(edit world, 28))
  expect (describe(bright.light), describe(dark.light)) == ("Bright", "Dark")
  expect dark.carbon < bright.carbon
}

// ## Lingering at sunrise

fn count_among_algae(world: World) -> Int {
  world.ocean.grazers.count(animal => animal.at.depth < 120 * meter)
}

test "under six clouds, nearly a fifth linger at the sixth sunrise, and none an hour later" {
  set_time_limit(8m)
  var world = full_world(6, true)
  for morning in 1..=6 {
    while world.ocean.minute < (opening.past_nights + morning) * day + 6 * hour {
      world.advance(1.0 / minutes_per_second)
    }

    lingering = count_among_algae(world)
    if morning == 6 { expect 17_000 < lingering < 20_000 }
    for _ in 0..hour { world.advance(1.0 / minutes_per_second) }
    expect lingering > 5000 and count_among_algae(world) == 0
  }
}

// ## Going back

fn at(day_number: Int, hours: Int, minutes: Int = 0) -> Size {
  (day_number - 1) * day + hours * hour + minutes
}

fn play_until(edit world: World, minute: Size) {
  while world.ocean.minute < minute { world.advance(1.0 / minutes_per_second) }
}

// Presses until there's no hour left, and returns the minutes that it went back to.
fn hours_left(edit world: World) -> List<Size> {
  var reached = List<Size>()
  while world.can_rewind(world.ocean.minute) {
    world.rewind(world.ocean.minute)
    reached.push(world.ocean.minute)
  }

  reached
}

test "it goes back by whole hours from the time on the clock, through the latest six" {
  (minutes, latest) = each((0, 8), (9, 8), (10, 9), (59, 9))
  var world = World(1, population: 10)
  play_until(edit world, at(26, 9, minutes))
  expect hours_left(edit world) == List.filled_by(latest - 3, count => at(26, latest - count))
}

test "there's no hour to go back to until the clock has passed the first one that's played" {
  var world = World(1, population: 10)
  while world.ocean.minute < at(25, 18, 10) {
    expect not world.can_rewind(world.ocean.minute)
    world.advance(1.0 / minutes_per_second)
  }

  expect hours_left(edit world) == [at(25, 18)]
}

test "a press goes by the clock that was drawn, and a second before it's redrawn goes on back" {
  var world = World(1, population: 10)
  play_until(edit world, at(26, 6, 14))
  for struck in [5, 4] {
    world.rewind(at(26, 6, 8))
    expect world.ocean.minute == at(26, struck)
  }
}

test "the dusk can be played again until 21:00, but a band is never unburied" {
  var world = World(1, population: 10)
  play_until(edit world, at(25, 20, 59))
  expect hours_left(edit world) == [at(25, 20), at(25, 19), at(25, 18)]

  play_until(edit world, at(25, 21))
  bands = copy world.ocean.seabed.bands
  expect hours_left(edit world) == []

  play_until(edit world, at(25, 22, 30))
  expect hours_left(edit world) == [at(25, 22), at(25, 21)]
  expect bands.size == 24 and world.ocean.seabed.bands == bands
}

fn is_near(a: Sky, b: Sky) -> Bool {
  pairs = [(a.time_of_day, b.time_of_day), (a.phase, b.phase), (a.ship_x, b.ship_x)]
    + List.filled_by(sky.most_clouds, id => (a.clouds[id].x, b.clouds[id].x))
  pairs.all(((from, to)) => sky.offset(from, to).abs() < 0.00001)
    and (a.cloud_count, a.is_lamp_lit) == (b.cloud_count, b.is_lamp_lit)
}

test "the sky comes back as it was on the hour, and not as it was at the end of that frame" {
  var world = World(1, population: 10), twin = World(1, population: 10)
  twin.advance(30.0 / minutes_per_second)
  for _ in 0..2 { world.advance(25.0 / minutes_per_second) }
  (world.sky.phase, world.sky.cloud_count, world.sky.is_lamp_lit) = (0, 5, false)
  expect hours_left(edit world) == [at(25, 18)]
  expect is_near(world.sky, twin.sky) and world.seconds() == twin.seconds()
}

// These figures are from the program as it was before it remembered any hours.
test "remembering hours leaves the page's ocean going just as it did" {
  set_time_limit(8m)
  var world = World(1)
  for _ in 0..300 { world.advance(0.1) }
  (world.sky.phase, world.sky.cloud_count) = (0, 4)
  for _ in 0..100 { world.advance(0.4) }

  sea = world.ocean
  expect [sea.air, sea.algae.carbon(), sea.in_guts, sea.pellets.carbon(), sea.seabed.carbon]
    == [987_244_454, 1_024_862, 332_770, 6503, 11_391_411]
}

type Move = frame(tenths_of_a_minute: u8) | long_wait | light(CloudCount, Bool) | press

// The model keeps a plain copy of the ocean at every hour, and steps it as the page always has.
test "going back agrees with a plain diary of the oceans that stood" (moves: List<Move>) {
  set_time_limit(4m)
  var world = World(1, population: 20)
  var sea = copy world.ocean, diary = List<(Ocean, CloudCount, Bool)>()
  for move in moves {
    match move {
      :light(count, is_lit) => (world.sky.cloud_count, world.sky.is_lamp_lit) = (count, is_lit)
      :frame(tenths) => world.advance(F64(tenths) / 240.0)
      :long_wait => world.advance(5.3)
      :press => {
        on_clock = sea.minute / 10 * 10
        found = diary.find_last_where(
          ((stood, _, _)) => stood.minute < on_clock and stood.seabed.bands == sea.seabed.bands
        )
        expect world.can_rewind(sea.minute) == (found is not none)
        index = found else continue
        world.rewind(sea.minute)
        diary.truncate(index + 1)
        sea = diary[index].0
        expect (world.sky.cloud_count, world.sky.is_lamp_lit) == (diary[index].1, diary[index].2)
      }
    }

    lighting = world.sky.lighting()
    while sea.minute < world.ocean.minute {
      sea.step(lighting)
      if sea.minute % 60 == 0 {
        diary.push((sea, world.sky.cloud_count, world.sky.is_lamp_lit))
      }

      if diary.size > 6 { _ = diary.remove(0) }
    }

    expect world.ocean == sea
  }
}
