expect clock(0) == "Day 1, 00:00"
expect clock(day + 9 * hour + 47) == "Day 2, 09:40"

expect phase_name(0.97) == "New moon"
expect phase_name(0.25) == "First quarter"
expect phase_name(0.46) == "Full moon"

test "the caption follows the time of day and the moon" {
  expect caption(Sky { time_of_day: 0.5, phase: 0.5 }).starts_with("By day")
  expect caption(Sky { time_of_day: 0.22, phase: 0.5 }).starts_with("Dawn")
  expect caption(Sky { time_of_day: 0.78, phase: 0.5 }).starts_with("The light is fading")
  expect caption(Sky { time_of_day: 0, phase: 0.5 }).starts_with("Moonlight")
  expect caption(Sky { time_of_day: 0.1, phase: 0.25 }).starts_with("It's a dark night")
}
