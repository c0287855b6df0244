// The ocean under its sky, as time passes. Nothing here is on the GPU, so it outlasts losing that.
import ./opening
import ./rules/ocean { Ocean, PackedOcean }
import ./rules/sky { Sky }
import ./rules/units { Lighting, day, hour }

pub const full_population = 100_000

// A day lasts a minute.
const minutes_per_second = 24.0

const most_memories = 6

// The world as it stood when a whole hour struck.
data Memory { ocean: PackedOcean, sky: Sky }

// `part_minute` is how far time has run past the ocean's last step, from 0.0 to 1.0. A minute can
// be played more than once, and `times_rewound` tells those apart.
pub type World {
  pub readonly ocean: Ocean,
  pub sky: Sky,
  pub readonly part_minute: F64 = 0.0,
  pub readonly times_rewound: Size = 0,
  memories: List<Memory> = [],
}
  // It remembers six hours at most. They're the latest to have struck, with the oldest first.
  claim @memories.size <= 6
  claim every index, memory in @memories {
    memory.ocean.minute == (@ocean.minute / hour + 1 - @memories.size + index) * hour
  }
  // None is from before the newest band was buried, so going back can't disturb one.
  claim every memory in @memories { memory.ocean.seabed.bands == @ocean.seabed.bands }
  claim every memory in @memories { memory.ocean.unpack().grazers.size == @ocean.grazers.size }

// The minute of its oldest memory, or else of the next hour to strike.
fn World.first_hour(self) -> Int { (@ocean.minute / hour + 1 - @memories.size) * hour }

pub fn World.new(seed: u32, population: Size = full_population) -> World {
  claim result.ocean.grazers.size == population and result.memories.is_empty()

  World { ocean: opening.first_ocean(seed, population), sky: opening.first_sky() }
}

// The time that waves and fins keep.
pub fn World.seconds(self) -> F32 {
  F32((F64(@ocean.minute - opening.minute) + @part_minute) / minutes_per_second)
}

// What the usual rules make of an ocean. Only claims use this, but a spec function can't call
// `step`, which isn't proved never to panic.
fn after_a_minute(sea: Ocean, lighting: Lighting) -> Ocean {
  var next = sea
  next.step(lighting)
  next
}

spec fn played(sea: Ocean, lighting: Lighting, minutes: Int) -> Ocean {
  if minutes <= 0 { sea } else { after_a_minute(played(sea, lighting, minutes - 1), lighting) }
}

// Each memory is one that the earlier world had, or else the very ocean that stood at its hour as
// that world was played on.
spec fn World.remembers_truly(self, earlier: World, lighting: Lighting) -> Bool {
  every memory in @memories {
    minutes = memory.ocean.minute - earlier.ocean.minute
    if minutes <= 0 {
      any kept in earlier.memories { identical(memory, kept) }
    } else {
      identical(memory.ocean.unpack(), played(earlier.ocean, lighting, minutes))
    }
  }
}

// An hour is only forgotten when six later ones have struck, or a night has begun.
spec fn World.has_kept_all_it_can(self, earlier: World) -> Bool {
  sixth_latest = (@ocean.minute / hour - 5) * hour
  latest_nightfall = @ocean.minute - (@ocean.minute + 3 * hour) % day
  @first_hour() <= max(earlier.first_hour(), max(sixth_latest, latest_nightfall))
}

// The sky moves smoothly, and the ocean a minute at a time.
pub fn World.advance(edit self, seconds: F64) {
  claim @ocean.seabed.builds_on(old @ocean.seabed)
  claim @ocean.grazers.size == old @ocean.grazers.size

  // What's remembered has no effect on the ocean.
  claim identical(@ocean, played(old @ocean, @sky.lighting(), @ocean.minute - old @ocean.minute))
  claim @remembers_truly(old self, @sky.lighting()) and @has_kept_all_it_can(old self)

  minutes = seconds * minutes_per_second
  @part_minute += minutes
  @sky.drift(F32(minutes))
  @sky.time_of_day = F32((F64(@ocean.minute % day) + @part_minute) / day % 1.0)
  if @part_minute < 1.0 { return }

  lighting = @sky.lighting()
  while @part_minute >= 1.0 {
    @part_minute -= 1.0
    @step(lighting)
  }
}

// A frame may take several steps, so an hour has to be remembered at the step when it strikes.
fn World.step(edit self, lighting: Lighting) {
  @ocean.step(lighting)
  if @ocean.minute % hour != 0 { return }

  if @ocean.minute % day == ocean.nightfall { @memories.clear() }
  if @memories.size == most_memories { _ = @memories.remove(0) }

  // The sky has already moved on to the end of the frame.
  var above = Sky { ..@sky, time_of_day: F32(F64(@ocean.minute % day) / day) }
  above.drift(F32(-@part_minute))
  @memories.push(Memory { ocean: @ocean.pack(), sky: above })
}

// ## Going back

// The clock only shows tens of minutes, so 06:09 goes back to 05:00, and 06:10 to 06:00.
fn hour_before(minute: Size) -> Int {
  spec on_clock = minute - minute % 10
  claim result % hour == 0 and result < on_clock <= result + hour

  (minute - 10).floor_div(hour) * hour
}

// The clock can be a little behind the ocean, so `shown` is the minute that it was drawn for. It's
// ahead of the ocean if there's been a press since then.
fn World.hour_to_go_back_to(self, shown: Size) -> Int { hour_before(min(shown, @ocean.minute)) }

pub fn World.can_rewind(self, shown: Size) -> Bool {
  claim result == any memory in @memories { memory.ocean.minute == @hour_to_go_back_to(shown) }

  @hour_to_go_back_to(shown) >= @first_hour()
}

// It's just as the later world remembered that hour, and has only forgotten the hours after it.
pub spec fn World.went_back_from(self, later: World, shown: Size) -> Bool {
  @ocean.minute == later.hour_to_go_back_to(shown)
    and @first_hour() == later.first_hour()
    and (every index, memory in @memories { identical(memory, later.memories[index]) })
    and any memory in later.memories {
      identical(@ocean, memory.ocean.unpack()) and identical(@sky, memory.sky)
    }
}

pub fn World.rewind(edit self, shown: Size) {
  proved require @can_rewind(shown)
  claim @went_back_from(old self, shown) and @times_rewound == old @times_rewound + 1

  // Buried bands keep their order and thickness, and no animal is lost.
  claim @ocean.seabed.bands == old @ocean.seabed.bands
  claim @ocean.grazers.size == old @ocean.grazers.size

  index = (@hour_to_go_back_to(shown) - @first_hour()) / hour
  @memories.truncate(index + 1)
  (@ocean, @sky, @part_minute) = (@memories[index].ocean.unpack(), @memories[index].sky, 0.0)
  @times_rewound += 1
}
