// One side of a fair test: a copy of the ocean, played under a sky that's held.
import ../record { Night }
import ../rules/ocean { Ocean, nightfall }
import ../rules/sky { Sky }
import ../rules/units { Lighting, day, hour, meter }
import ./plan { NightCount, Setting }

// The ocean as it stood on the hour. `meters` is the animals' average depth.
pub data Reading { minute: Size, algae: Int, meters: Int }

spec fn Reading.describes(self, sea: Ocean) -> Bool {
  @minute == sea.minute
    and @algae == sea.algae.cells.sum()
    and (@meters * meter * sea.grazers.size - sea.grazers.sum(animal => animal.at.depth)).abs() * 2
      <= meter * sea.grazers.size
}

fn Reading.of(sea: Ocean) -> Reading {
  require sea.grazers.size > 0
  claim result.describes(sea)

  (depths, divisor) = (sea.grazers.sum(animal => animal.at.depth), sea.grazers.size * meter)
  Reading {
    minute: sea.minute,
    algae: sea.algae.carbon(),
    meters: (2 * depths + divisor) / (2 * divisor),
  }
}

// One of the test's nights, with the readings from its nightfall and its midnight.
pub data TestNight { band: Night, at_nightfall: Reading, at_midnight: Reading }

pub data Outcome { nights: List<TestNight>, hourly: List<Reading> }

pub fn Outcome.carbon(self) -> Int { @nights.sum(night => night.band.carbon) }

// How many nights have begun by this minute, counting one that begins just then.
fn nights_begun(minute: Size) -> Size { (minute + day - nightfall) / day }

// A night that's under way doesn't count.
fn next_nightfall(minute: Size) -> Size {
  claim result % day == 21 * hour and minute < result <= minute + day

  nights_begun(minute) * day + nightfall
}

// It has its own ocean and sky, and other modules can't write them, so nothing else can reach it.
// It began at the minute `start`, when the seabed had `earlier_bands`.
pub type Trial {
  pub readonly ocean: Ocean,
  sky: Sky,
  nights: NightCount,
  start: Size,
  earlier_bands: Size,
  hourly: List<Reading> = [],
}

pub fn Trial.new(take sea: Ocean, above: Sky, setting: Setting, nights: NightCount) -> Trial {
  require sea.grazers.size > 0

  Trial {
    sky: setting.applied_to(above),
    nights,
    start: sea.minute,
    earlier_bands: sea.seabed.bands.size,
    hourly: if sea.minute % hour == 0 { [Reading.of(sea)] } else { [] },
    ocean: sea,
  }
}

// The minute at which its last band is buried.
fn Trial.end(self) -> Int { next_nightfall(@start) + @nights * day }

pub fn Trial.is_finished(self) -> Bool { @ocean.minute == @end() }

pub fn Trial.percent_done(self) -> Int { (@ocean.minute - @start) * 100 / (@end() - @start) }

// Only the time of day changes.
fn held_lighting(above: Sky, minute: Int) -> Lighting {
  Sky { ..above, time_of_day: F32(minute % day) / day }.lighting()
}

fn Trial.step(edit self) {
  require not @is_finished()

  @ocean.step(held_lighting(@sky, @ocean.minute + 1))
  if @ocean.minute % hour == 0 { @hourly.push(Reading.of(@ocean)) }
}

// Plays on until the next hour strikes.
pub fn Trial.play_an_hour(edit self) {
  require not @is_finished()

  for _ in @ocean.minute % hour..hour { @step() }
}

fn Trial.reading_at(self, minute: Int) -> Reading { @hourly[minute / hour - @start.ceil_div(hour)] }

// The first nightfall buries the night before, so the test's own bands lie above that one.
fn Trial.night(self, count: Size) -> TestNight {
  (index, began) = (@earlier_bands + 1 + count, next_nightfall(@start) + count * day)
  TestNight {
    band: Night.of(@ocean.seabed.bands[index], index),
    at_nightfall: @reading_at(began),
    at_midnight: @reading_at(began + day - nightfall),
  }
}

pub fn Trial.outcome(self) -> Outcome {
  require @is_finished()

  Outcome { nights: List.filled_by(@nights, count => @night(count)), hourly: @hourly }
}
