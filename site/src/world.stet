// The ocean under its sky, as time passes. Nothing here is on the GPU, so it outlasts losing that.
//
// This file plays the world. Its parts remember its hours, and define the terms of its claims.
import ./opening
import ./rules/ocean { Ocean, PackedOcean }
import ./rules/sky { Sky }
import ./rules/units { Lighting, day, hour, on_clock }

part world/memory, world/specs

pub const full_population = 100_000

// A day lasts a minute.
const minutes_per_second = 24.0

// `part_minute` is how far time has run past the ocean's last step, from 0.0 to 1.0. A minute can
// be played more than once, and `times_rewound` tells those apart.
pub type World {
  pub readonly ocean: Ocean,
  pub sky: Sky,
  pub readonly part_minute: F64 = 0.0,
  pub readonly times_rewound: Size = 0,
  memories: List<Memory> = [],
}
  // It remembers six hours at most. They're the latest to have struck, with the oldest first. The
  // 6 is spelled out on purpose, so that a slip in `most_memories` can't change the claim too.
  claim @memories.size <= 6
  claim every index, memory in @memories {
    memory.ocean.minute == (@ocean.minute / hour + 1 - @memories.size + index) * hour
  }
  // None is from before the newest band was buried, so going back can't disturb one.
  claim every memory in @memories { memory.ocean.seabed.bands == @ocean.seabed.bands }
  claim every memory in @memories { memory.ocean.unpack().grazers.size == @ocean.grazers.size }

pub fn World.new(seed: u32, population: Size = full_population) -> World {
  claim result.ocean.grazers.size == population and result.memories.is_empty()

  World { ocean: opening.first_ocean(seed, population), sky: opening.first_sky() }
}

// The time that waves and fins keep.
pub fn World.seconds(self) -> F32 {
  F32((F64(@ocean.minute - opening.minute) + @part_minute) / minutes_per_second)
}

// The sky moves smoothly, and the ocean a minute at a time.
pub fn World.advance(edit self, seconds: F64) {
  claim @ocean.seabed.builds_on(old @ocean.seabed)
  claim @ocean.grazers.size == old @ocean.grazers.size

  // What's remembered has no effect on the ocean.
  claim identical(@ocean, played(old @ocean, @sky.lighting(), @ocean.minute - old @ocean.minute))
  claim @remembers_truly(old self, @sky.lighting()) and @has_kept_all_it_can(old self)

  minutes = seconds * minutes_per_second
  @part_minute += minutes
  @sky.drift(F32(minutes))
  @sky.time_of_day = F32((F64(@ocean.minute % day) + @part_minute) / day % 1.0)
  if @part_minute < 1.0 { return }

  lighting = @sky.lighting()
  while @part_minute >= 1.0 {
    @part_minute -= 1.0
    @step(lighting)
  }
}

// A frame may take several steps, so an hour has to be remembered at the step when it strikes.
fn World.step(edit self, lighting: Lighting) {
  @ocean.step(lighting)
  if @ocean.minute % hour == 0 {
    remember(edit @memories, Memory.of(@ocean, @sky, @part_minute))
  }
}
