// The ocean under its sky, as time passes. Nothing here is on the GPU, so it outlasts losing that.
import ./opening
import ./rules/ocean { Ocean }
import ./rules/sky { Sky }
import ./rules/units { day }

pub const full_population = 100_000

// A day lasts a minute.
const minutes_per_second = 24.0

// `part_minute` is how far time has run past the ocean's last step, from 0.0 to 1.0.
pub type World { pub readonly ocean: Ocean, pub sky: Sky, pub readonly part_minute: F64 = 0.0 }

pub fn World.new(seed: u32, population: Size = full_population) -> World {
  claim result.ocean.grazers.size == population

  World { ocean: opening.first_ocean(seed, population), sky: opening.first_sky() }
}

// The time that waves and fins keep.
pub fn World.seconds(self) -> F32 {
  F32((F64(@ocean.minute - opening.minute) + @part_minute) / minutes_per_second)
}

// The sky moves smoothly, and the ocean a minute at a time.
pub fn World.advance(edit self, seconds: F64) {
  claim @ocean.seabed.builds_on(old @ocean.seabed)
  claim @ocean.grazers.size == old @ocean.grazers.size

  minutes = seconds * minutes_per_second
  @part_minute += minutes
  @sky.drift(F32(minutes))
  @sky.time_of_day = F32((F64(@ocean.minute % day) + @part_minute) / day % 1.0)
  if @part_minute < 1.0 { return }

  lighting = @sky.lighting()
  while @part_minute >= 1.0 {
    @ocean.step(lighting)
    @part_minute -= 1.0
  }
}
