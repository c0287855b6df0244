import ../hand { Spot }
import ./scene { moon_point }

fn outside_body(at: Vec2) -> F32 { min(min(hull(at), cabin(at)), funnel(at)) }

test "a press takes the ship wherever its body is drawn, and the moon wherever that's clear of it" {
  (width, ship_x): (F32, F32) = (each(0.6, 1.3, 2), each(0.06, 0.1, 0.5, 0.94))
  for percent in 0..100 {
    above = Sky { time_of_day: 0, phase: F32(percent) / 100, ship_x, cloud_count: 6 }
    middle = vec2(ship_x * width, surface_y)
    for point in 0..21 * 21 {
      on_ship = vec2(F32(point % 21), F32(point / 21)) / 10 - 1
      if outside_body(on_ship) < 0 {
        expect Spot { at: middle + on_ship * half_length, width }.handle(above) == :ship
      }
    }

    moon = moon_point(above, width)
    if outside_body((moon - middle) / half_length) > 0.5 {
      expect Spot { at: moon, width }.handle(above) == :moon
    }
  }
}
