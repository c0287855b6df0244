import ./rules/seabed { Band }

test "the world opens with carbon in every pool" {
  sea = first_ocean(1, 500)
  expect sea.minute == minute
  expect sea.algae.carbon() > 0 and ocean.carbon_in(sea.grazers) > 0 and sea.pellets.carbon() > 0
}

test "the old bands follow the moon, which was new about three nights ago" {
  seabed = first_ocean(1, 0).seabed

  // Last night's sediment hasn't been buried yet.
  expect seabed.bands.size == past_nights - 1
  (new_moon, full_moon) = (seabed.bands[past_nights - 4], seabed.bands[past_nights - 8])
  expect new_moon.lighting.max() == units.starlight
  expect full_moon.lighting.any(light => light > 2500)
  expect full_moon.carbon() < new_moon.carbon() * 4 / 5
}

// The bands that 100,000 animals really leave under the sky of the past. They start from nothing,
// so they're given three more days to settle in, and owe nothing to the estimate.
fn played_past() -> List<Band> {
  start = 3 * day + minute
  var sea = Ocean(1, 100_000, 0, earlier_light(start))
  while sea.seabed.bands.size < 4 + past_nights { sea.step(earlier_light(start - sea.minute - 1)) }
  sea.seabed.bands[4..]
}

fn estimated_past() -> List<Band> {
  var sea = first_ocean(1, 100_000)
  while sea.seabed.bands.size < past_nights { sea.step(earlier_light(minute - sea.minute - 1)) }
  sea.seabed.bands
}

// The estimate doesn't know where the clouds stood by day, which moves a band by several percent.
test "each estimated band is within 10% of the one that its night leaves when it's played" {
  set_time_limit(8m)
  (estimated, played) = (estimated_past(), played_past())
  for night in 0..past_nights {
    (guess, truth) = (estimated[night], played[night])
    expect truth.carbon() * 90 / 100 <= guess.carbon() <= truth.carbon() * 110 / 100
    for column, light in truth.lighting { expect (guess.lighting[column] - light).abs() <= 60 }
  }

  (guessed, settled) = (estimated.sum(band => band.carbon()), played.sum(band => band.carbon()))
  expect settled * 98 / 100 <= guessed <= settled * 102 / 100
}

// `opens_at` is the minute of this ocean at which the page would open.
fn play_until(edit sea: Ocean, end: Int, opens_at: Int) {
  while sea.minute < end { sea.step(earlier_light(opens_at - sea.minute - 1)) }
}

fn algae_by_quarter(sea: Ocean) -> [Int; 4] {
  var quarters = [0; 4]
  for cell, stock in sea.algae.cells { quarters[cell % 256 / 64] += stock }
  quarters
}

// Only whole bands are compared, since played animals have had days to crowd under the clouds.
test "the opening ocean has its algae where a played one does, and goes on to leave the same bands" {
  set_time_limit(8m)
  opens_at = 4 * day + minute % day
  var opened = first_ocean(1, 100_000), played = Ocean(1, 100_000, 0, earlier_light(opens_at))
  play_until(edit played, opens_at, opens_at)
  for quarter, truth in algae_by_quarter(played) {
    expect truth * 80 / 100 <= algae_by_quarter(opened)[quarter] <= truth * 120 / 100
  }

  for days in 2..=4 {
    play_until(edit opened, minute + days * day, minute)
    play_until(edit played, opens_at + days * day, opens_at)
    (some(band), some(truth)) =
      (opened.seabed.bands.last(), played.seabed.bands.last()) else panic("both should have bands")
    expect truth.carbon() * 95 / 100 <= band.carbon() <= truth.carbon() * 105 / 100
  }
}
