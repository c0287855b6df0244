// The hours that the world remembers, and going back to one.
part of world

// ## Remembering

const most_memories = 6

// The world as it stood when a whole hour struck.
data Memory { ocean: PackedOcean, sky: Sky }

// The sky has already moved on to the end of the frame, which is `minutes_past` the hour.
fn Memory.of(sea: Ocean, later_sky: Sky, minutes_past: F64) -> Memory {
  var above = Sky { ..later_sky, time_of_day: F32(F64(sea.minute % day) / day) }
  above.drift(F32(-minutes_past))
  Memory { ocean: sea.pack(), sky: above }
}

// Going back past nightfall would unbury a band, so the hours before it are forgotten.
fn remember(edit memories: List<Memory>, take latest: Memory) {
  if latest.ocean.minute % day == ocean.nightfall { memories.clear() }
  if memories.size == most_memories { _ = memories.remove(0) }
  memories.push(latest)
}

// The minute of its oldest memory, or else of the next hour to strike.
fn World.first_hour(self) -> Int { (@ocean.minute / hour + 1 - @memories.size) * hour }

// ## Going back

// This goes by the time on the clock, so 06:09 goes back to 05:00, and 06:10 to 06:00.
fn hour_before(minute: Size) -> Int {
  spec in_tens = minute - minute % 10  // This is spelled out, so that it checks `on_clock`.
  claim result % hour == 0 and result < in_tens <= result + hour

  (on_clock(minute) - 1).floor_div(hour) * hour
}

// The clock can be a little behind the ocean, so `clock_minute` is the minute that it was drawn
// for. It's ahead of the ocean if there's been a press since then.
fn World.hour_to_go_back_to(self, clock_minute: Size) -> Int {
  hour_before(min(clock_minute, @ocean.minute))
}

pub fn World.can_rewind(self, clock_minute: Size) -> Bool {
  claim result
    == any memory in @memories { memory.ocean.minute == @hour_to_go_back_to(clock_minute) }

  @hour_to_go_back_to(clock_minute) >= @first_hour()
}

pub fn World.rewind(edit self, clock_minute: Size) {
  proved require @can_rewind(clock_minute)
  claim @went_back_from(old self, clock_minute) and @times_rewound == old @times_rewound + 1

  // Buried bands keep their order and thickness, and no animal is lost.
  claim @ocean.seabed.bands == old @ocean.seabed.bands
  claim @ocean.grazers.size == old @ocean.grazers.size

  index = (@hour_to_go_back_to(clock_minute) - @first_hour()) / hour
  @memories.truncate(index + 1)
  (@ocean, @sky, @part_minute) = (@memories[index].ocean.unpack(), @memories[index].sky, 0.0)
  @times_rewound += 1
}
