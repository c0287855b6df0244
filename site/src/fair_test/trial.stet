// One side of a fair test: a copy of the ocean, played under a sky that's held.
import ../record { Night }
import ../rules/ocean { Ocean, nightfall }
import ../rules/sky { Sky }
import ../rules/units { day, hour, meter }
import ./plan { NightCount, Setting }

// The ocean as it stood on the hour. `meters` is the animals' average depth.
pub data Reading { minute: Size, algae: Int, meters: Int }

spec fn Reading.describes(self, sea: Ocean) -> Bool {
  @minute == sea.minute
    and @algae == sea.algae.cells.sum()
    and (@meters * meter * sea.grazers.size - sea.grazers.sum(animal => animal.at.depth)).abs() * 2
      <= meter * sea.grazers.size
}

fn Reading.of(sea: Ocean) -> Reading {
  require sea.grazers.size > 0
  claim result.describes(sea)

  (depths, divisor) = (sea.grazers.sum(animal => animal.at.depth), sea.grazers.size * meter)
  Reading {
    minute: sea.minute,
    algae: sea.algae.carbon(),
    meters: (2 * depths + divisor) / (2 * divisor),
  }
}

// One of the test's nights, with the readings from its nightfall and its midnight.
pub data TestNight { band: Night, at_nightfall: Reading, at_midnight: Reading }

pub data Outcome { nights: List<TestNight>, hourly: List<Reading> }

pub fn Outcome.carbon(self) -> Int { @nights.sum(night => night.band.carbon) }

// How many nights have begun by this minute, counting one that begins just then.
fn nights_begun(minute: Size) -> Size { (minute + day - nightfall) / day }

// A night that's under way doesn't count.
fn next_nightfall(minute: Size) -> Int {
  claim result % day == 21 * hour and minute < result <= minute + day

  nights_begun(minute) * day + nightfall
}

// It has its own ocean and sky, and other modules can't write them, so nothing else can reach it.
// It began at the minute `start`, when the seabed had `earlier_bands`.
pub type Trial {
  pub readonly ocean: Ocean,
  sky: Sky,
  nights: NightCount,
  start: Size,
  earlier_bands: Size,
  hourly: List<Reading> = [],
}
  claim @ocean.grazers.size > 0
  claim @start <= @ocean.minute <= @end()
  claim @ocean.seabed.bands.size
    == @earlier_bands + nights_begun(@ocean.minute) - nights_begun(@start)
  // There's one reading for each hour that has struck.
  claim @hourly.size == @ocean.minute / hour + 1 - @start.ceil_div(hour)
  claim every index, reading in @hourly { reading.minute == (@start.ceil_div(hour) + index) * hour }

pub fn Trial.new(take sea: Ocean, above: Sky, setting: Setting, nights: NightCount) -> Trial {
  require sea.grazers.size > 0
  claim identical(result.ocean, old sea) and identical(result.sky, setting.applied_to(above))
  claim result.nights == nights and result.start == old sea.minute
  claim result.earlier_bands == old sea.seabed.bands.size
  claim every reading in result.hourly { reading.describes(result.ocean) }

  Trial {
    sky: setting.applied_to(above),
    nights,
    start: sea.minute,
    earlier_bands: sea.seabed.bands.size,
    hourly: if sea.minute % hour == 0 { [Reading.of(sea)] } else { [] },
    ocean: sea,
  }
}

// The minute at which its last band is buried.
fn Trial.end(self) -> Int { next_nightfall(@start) + @nights * day }

pub fn Trial.is_finished(self) -> Bool { @ocean.minute == @end() }

pub fn Trial.percent_done(self) -> Int { (@ocean.minute - @start) * 100 / (@end() - @start) }

// What the usual rules make of an ocean, under a sky where only the time of day changes. Only
// claims use this, but a spec function can't call `step`, which isn't proved never to panic.
fn after_a_minute(sea: Ocean, above: Sky) -> Ocean {
  var next = sea
  next.step(Sky { ..above, time_of_day: F32((sea.minute + 1) % 1440) / 1440 }.lighting())
  next
}

spec fn played(sea: Ocean, above: Sky, minutes: Int) -> Ocean {
  if minutes <= 0 { sea } else { after_a_minute(played(sea, above, minutes - 1), above) }
}

fn Trial.step(edit self) {
  require not @is_finished()
  claim identical(@ocean, after_a_minute(old @ocean, old @sky))
  claim @ocean.minute == old @ocean.minute + 1 and identical(@sky, old @sky)

  @ocean.step(Sky { ..@sky, time_of_day: F32((@ocean.minute + 1) % day) / day }.lighting())
  if @ocean.minute % hour == 0 { @hourly.push(Reading.of(@ocean)) }
}

// Plays on until the next hour strikes.
pub fn Trial.play_an_hour(edit self) {
  require not @is_finished()
  claim @ocean.minute == (old @ocean.minute / hour + 1) * hour
  claim @ocean.seabed.builds_on(old @ocean.seabed)

  // What becomes of its ocean depends only on where it started, and on its own sky.
  claim identical(@ocean, played(old @ocean, old @sky, @ocean.minute - old @ocean.minute))

  // The sky is held, and so is the rest of the plan.
  claim identical(self, Trial { ..old self, ocean: @ocean, hourly: @hourly })
  claim any reading: Reading {
    @hourly == old @hourly + [reading] and reading.describes(@ocean)
  }

  for done in 0..hour - @ocean.minute % hour {
    invariant @ocean.minute == old @ocean.minute + done and identical(@sky, old @sky)

    // The hour follows the usual rules because each of its minutes does.
    invariant identical(@ocean, played(old @ocean, old @sky, done))

    @step()
  }
}

fn Trial.reading_at(self, minute: Int) -> Reading { @hourly[minute / hour - @start.ceil_div(hour)] }

// The first nightfall buries the night before, so the test's own bands lie above that one.
fn Trial.night(self, count: Size) -> TestNight {
  (index, began) = (@earlier_bands + 1 + count, next_nightfall(@start) + count * day)
  TestNight {
    band: Night.of(@ocean.seabed.bands[index], index),
    at_nightfall: @reading_at(began),
    at_midnight: @reading_at(began + day - nightfall),
  }
}

pub fn Trial.outcome(self) -> Outcome {
  require @is_finished()
  claim result.nights.size == @nights and result.hourly == @hourly

  // Its nights are the next to begin, and the last of them is the band that was just buried.
  claim every count, night in result.nights {
    (bands, began) = (@ocean.seabed.bands, night.at_nightfall.minute)
    index = bands.size - @nights + count
    night.band.describes(bands[index], index)
      and began % day == 21 * hour
      and @start + count * day < began <= @start + (count + 1) * day
      and began + (@nights - count) * day == @ocean.minute
      and night.at_midnight.minute == began + 3 * hour
      and @hourly.has(night.at_nightfall)
      and @hourly.has(night.at_midnight)
  }

  Outcome { nights: List.filled_by(@nights, count => @night(count)), hourly: @hourly }
}
