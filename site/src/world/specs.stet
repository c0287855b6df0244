// The terms that the world's claims are stated in. None of this runs.
//
// It spells out its own figures on purpose, such as the 5 hours from the latest memory back to the
// sixth. If it used the code's constants, a slip in one would change the claim too.
part of world

// What the usual rules make of an ocean. Only claims use this, but a spec function can't call
// `step`, which isn't proved never to panic.
fn after_a_minute(sea: Ocean, lighting: Lighting) -> Ocean {
  var next = sea
  next.step(lighting)
  next
}

spec fn played(sea: Ocean, lighting: Lighting, minutes: Int) -> Ocean {
  if minutes <= 0 { sea } else { after_a_minute(played(sea, lighting, minutes - 1), lighting) }
}

// Each memory is one that the earlier world had, or else the very ocean that stood at its hour as
// that world was played on.
spec fn World.remembers_truly(self, earlier: World, lighting: Lighting) -> Bool {
  every memory in @memories {
    minutes = memory.ocean.minute - earlier.ocean.minute
    if minutes <= 0 {
      any kept in earlier.memories { identical(memory, kept) }
    } else {
      identical(memory.ocean.unpack(), played(earlier.ocean, lighting, minutes))
    }
  }
}

// An hour is only forgotten when six later ones have struck, or a night has begun.
spec fn World.has_kept_all_it_can(self, earlier: World) -> Bool {
  sixth_latest = (@ocean.minute / hour - 5) * hour
  latest_nightfall = @ocean.minute - (@ocean.minute + 3 * hour) % day
  @first_hour() <= max(earlier.first_hour(), max(sixth_latest, latest_nightfall))
}

// It's just as the later world remembered that hour, and has only forgotten the hours after it.
pub spec fn World.went_back_from(self, later: World, clock_minute: Size) -> Bool {
  @ocean.minute == later.hour_to_go_back_to(clock_minute)
    and @first_hour() == later.first_hour()
    and (every index, memory in @memories { identical(memory, later.memories[index]) })
    and any memory in later.memories {
      identical(@ocean, memory.ocean.unpack()) and identical(@sky, memory.sky)
    }
}
