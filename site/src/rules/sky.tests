fn clear(time_of_day: F32, phase: F32) -> Sky {
  Sky { time_of_day, phase, cloud_count: 0, is_lamp_lit: false }
}

fn light(sky: Sky, x: F32) -> Int { sky.lighting()[(x * column_count).to_int_clamped(0, 255)] }

test "a clear sky gives sunlight at noon, and moonlight or starlight at midnight" {
  expect (light(clear(0.5, 0), 0.5) - sunlight).abs() <= 1
  expect (light(clear(0, 0.5), 0.5) - full_moonlight).abs() <= 1
  expect light(clear(0, 0), 0.5) == starlight
}

test "a waxing moon lights the evening, and has set by the small hours" {
  expect light(clear(0.88, 0.25), 0.5) > starlight + tenfold
  expect light(clear(0.1, 0.25), 0.5) == starlight
}

test "a cloud shades the water under it, even across the edge of the slice" {
  var cloudy = Sky { ..clear(0.5, 0), cloud_count: 1 }
  cloudy.clouds[0].x = 0.99
  expect light(cloudy, 0.01) < sunlight - tenfold
  expect light(cloudy, 0.2) == light(clear(0.5, 0), 0.2)
}

test "the lamp outshines the moon, but only near the ship" {
  lit = Sky { ..clear(0, 0.5), is_lamp_lit: true, ship_x: 0.25 }
  expect light(lit, 0.25) > full_moonlight + 2 * tenfold
  expect light(lit, 0.5) == light(clear(0, 0.5), 0.5)
}

test "a moon that's moved opposite the sun is full, and one that's moved beside it is new" {
  var sky = clear(0, 0.2)
  sky.move_moon(Bearing { x: 0.5, altitude: 0.6 })
  expect sky.fullness() > 0.99
  sky.move_moon(Bearing { x: 0.9, altitude: 0 })
  expect (sky.phase - 0.25).abs() < 0.001 and sky.moon().x > 0.9
  sky.move_moon(sky.sun())
  expect sky.fullness() < 0.01
}
