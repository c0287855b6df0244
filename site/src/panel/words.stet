// The panel's words for the time, for why Rewind stops, and for the sky.
import ../rules/ocean { nightfall }
import ../rules/sky { Sky }
import ../rules/units { day, hour, on_clock }

pub fn clock(minute: Size) -> Text {
  time = on_clock(minute)
  "Day {time / day + 1}, {(time % day / hour).zero_pad(2)}:{(time % hour).zero_pad(2)}"
}

// At nightfall the button is dimmed though earlier hours were played, so the panel says why.
pub const rewind_limit = "Rewind stops at 21:00, when a band is buried"

pub fn clock_shows_nightfall(minute: Size) -> Bool { on_clock(minute) % day == nightfall }

const phase_names: [Str; 8] = [
  "New moon",
  "Waxing crescent",
  "First quarter",
  "Waxing gibbous",
  "Full moon",
  "Waning gibbous",
  "Last quarter",
  "Waning crescent",
]

pub fn phase_name(phase: F32) -> Text { phase_names[(phase * 8 + 0.5).to_int_clamped(0, 8) % 8] }

pub fn caption(above: Sky) -> Text {
  sun = above.sun().altitude
  if sun > 0.25 {
    return "By day they hide in the deep, and last night's meal sinks on as pellets."
  }

  if sun > -0.5 and above.time_of_day < 0.5 {
    return "Dawn brings the light back. They dive, and take their carbon down with them."
  }

  if sun > -0.5 {
    return "The light is fading, and the ascent begins. The hungriest lead the way."
  }

  if above.moon().altitude > 0.15 and above.fullness() > 0.3 {
    return "Moonlight holds them back from the algae. A cloud would give them cover."
  }

  "It's a dark night, and safe to feed. They turn gold as they fill up."
}
