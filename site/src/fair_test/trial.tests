import ../record { describe }
import ../rules/census { Census }
import ../world { World }
import ./plan { Moon }
import ./verdict { Verdict }

fn finish(from: World, setting: Setting, nights: NightCount) -> Trial {
  var side = Trial(from.ocean, from.sky, setting, nights)
  while not side.is_finished() { side.play_an_hour() }
  side
}

fn is_near(carbon: Int, wanted: Int) -> Bool { (carbon - wanted).abs() * 50 <= wanted }

// ## What a class would find, starting from the ocean as the page opens

fn from_opening(setting: Setting, nights: NightCount) -> List<TestNight> {
  finish(World(1), setting, nights).outcome().nights
}

test "a full moon keeps the animals deeper than a new one, and they bury less" {
  set_time_limit(8m)
  nights =
    from_opening(Setting { moon: :new_moon }, 2) + from_opening(Setting { moon: :full_moon }, 2)
  wanted = [
    (25, "Dark", 1_131_000, 54, 518_000),
    (26, "Dark", 1_332_000, 54, 611_000),
    (25, "Bright", 1_221_000, 94, 247_000),
    (26, "Bright", 1_436_000, 95, 278_000),
  ]
  expect nights.size == 4
  for row, night in nights {
    (number, light, algae, meters, carbon) = wanted[row]
    expect night.band.number == number and describe(night.band.light) == light
    expect is_near(night.at_nightfall.algae, algae) and is_near(night.band.carbon, carbon)
    expect (night.at_midnight.meters - meters).abs() <= 2
  }
}

fn buried(nights: [TestNight]) -> Size { nights.sum(night => night.band.carbon) }

test "six clouds make little difference to the first night, but starve the second" {
  set_time_limit(8m)
  nights = from_opening(Setting { moon: :new_moon, clouds: 6 }, 2)
  expect describe(nights[0].band.light) == "Very dark" and is_near(nights[0].band.carbon, 513_000)
  expect is_near(nights[1].at_nightfall.algae, 675_000) and is_near(nights[1].band.carbon, 306_000)

  clear = from_opening(Setting { moon: :new_moon }, 2)
  expect Verdict.of(buried(clear[..1]), buried(nights[..1])) == :about_the_same
  expect Verdict.of(buried(clear), buried(nights)) is :less(26..=30)
}

test "the lamp makes a moonless night dim" {
  set_time_limit(8m)
  nights = from_opening(Setting { moon: :new_moon, is_lamp_lit: true }, 2)
  for count, (meters, carbon) in [(75, 411_000), (73, 496_000)] {
    night = nights[count]
    expect describe(night.band.light) == "Dim" and is_near(night.band.carbon, carbon)
    expect (night.at_midnight.meters - meters).abs() <= 2
  }
}

test "four nights under a full moon, six clouds and the lamp leave less and less" {
  set_time_limit(8m)
  nights = from_opening(Setting { moon: :full_moon, clouds: 6, is_lamp_lit: true }, 4)
  for count, carbon in [362_000, 194_000, 156_000, 147_000] {
    expect is_near(nights[count].band.carbon, carbon)
  }
}

// ## Other starts, with fewer animals

fn small_world_at(day_number: Int, hours: Int, minutes: Int) -> World {
  var world = World(1, population: 300)
  while world.ocean.minute < (day_number - 1) * day + hours * hour + minutes { world.advance(0.04) }
  world
}

fn first_night(day_number: Int, hours: Int, minutes: Int) -> Int {
  side = finish(small_world_at(day_number, hours, minutes), Setting { moon: :new_moon }, 1)
  side.outcome().nights[0].band.number
}

test first_night {
  25, 20, 0  => 25
  25, 20, 59 => 25
  25, 21, 0  => 26
  25, 23, 0  => 26
  26, 0, 0   => 26
  26, 12, 30 => 26
}

// Plays a side by the rules in README.md, watching the clock and the seabed.
fn plain_outcome(from: World, setting: Setting, nights: Int) -> Outcome {
  var sea = copy from.ocean, above = copy from.sky
  above.phase = F32(Int(setting.moon)) / 4
  (above.cloud_count, above.is_lamp_lit) = (setting.clouds, setting.is_lamp_lit)

  var found = Outcome { nights: [], hourly: [] }
  var at_nightfall: Reading? = none, at_midnight: Reading? = none
  loop {
    if sea.minute % 60 == 0 {
      average = F64(sea.grazers.sum(animal => animal.at.depth)) / 10.0 / F64(sea.grazers.size)
      meters = average.round().to_int_clamped(0, 600)
      now = Reading { minute: sea.minute, algae: sea.algae.cells.sum(), meters }
      found.hourly.push(now)
      if sea.minute % 1440 == 0 { at_midnight = now }
      if sea.minute % 1440 == 21 * 60 and sea.minute > from.ocean.minute {
        if (at_nightfall, at_midnight) is (some(dusk), some(midnight)) {
          top = sea.seabed.bands[sea.seabed.bands.size - 1]
          number = dusk.minute / 1440 + 1
          band = Night { number, light: top.lighting.sum() / 256, carbon: top.thickness.sum() }
          found.nights.push(TestNight { band, at_nightfall: dusk, at_midnight: midnight })
        }

        if found.nights.size == nights { return found }
        at_nightfall = now
      }
    }

    above.time_of_day = F32((sea.minute + 1) % 1440) / 1440
    sea.step(above.lighting())
  }
}

test "from any time of day, a side's outcome is what plainly playing it gives" {
  set_time_limit(8m)
  starts = [(25, 17, 30), (25, 20, 59), (25, 21, 0), (25, 21, 1), (26, 0, 0), (27, 9, 7)]
  for round, (day_number, hours, minutes) in starts {
    var from = small_world_at(day_number, hours, minutes)
    (from.sky.ship_x, from.sky.clouds[0].x) = (0.15, 0.9)
    setting = Setting { moon: Moon.all[round % 4], clouds: round + 1, is_lamp_lit: round % 2 == 0 }
    nights = round % 4 + 1
    expect finish(from, setting, nights).outcome() == plain_outcome(from, setting, nights)
  }
}

test "a side keeps all of its carbon and its old bands, while its progress climbs to 100%" {
  from = small_world_at(25, 22, 10)
  var side = Trial(from.ocean, from.sky, Setting { moon: :full_moon }, 1)
  expect side.percent_done() == 0
  while not side.is_finished() {
    before = side.percent_done()
    side.play_an_hour()
    expect before < side.percent_done() and (side.percent_done() == 100) == side.is_finished()
    expect Census.of(side.ocean).total() == 1_000_000_000
  }

  expect side.ocean.seabed.bands[..24] == from.ocean.seabed.bands
}
