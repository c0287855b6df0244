import ./picture/layout { y_of_altitude }

// The moon is full and overhead, the first cloud is at 0.3, and the ship is at 0.7.
const midnight = Sky { time_of_day: 0, phase: 0.5 }

fn spot(x: F32, altitude: F32) -> Spot {
  Spot { at: vec2(x * 1.5, y_of_altitude(altitude)), width: 1.5 }
}

fn after_drag(from: Spot, to: Spot, take above: Sky = midnight) -> Sky {
  var hand = Hand()
  hand.press(from, above)
  hand.move_to(to)
  hand.release(edit above)
  above
}

test "a cloud that's picked up by its edge moves as far as the pointer does" {
  above = after_drag(spot(0.25, 0.5), spot(0.85, 0.8))
  expect (above.clouds[0].x - 0.9).abs() < 0.001 and (above.clouds[0].altitude - 0.8).abs() < 0.001
  expect above.clouds[1] == midnight.clouds[1]
}

test "a cloud can't be dragged into the sea" {
  expect after_drag(spot(0.3, 0.5), spot(0.3, -2)).clouds[0].altitude > 0.3
}

test "a drag moves the ship, and a tap switches its lamp" {
  dragged = after_drag(spot(0.7, 0), spot(0.2, 0))
  expect (dragged.ship_x - 0.2).abs() < 0.001 and dragged.is_lamp_lit
  expect after_drag(spot(0.7, 0), spot(0.701, 0)) == Sky { ..midnight, is_lamp_lit: false }
}

test "the moon can be pulled under the horizon, and picked up from there again" {
  sunk = after_drag(spot(0.5, 1), spot(0.8, -1))
  expect sunk.moon().altitude < -0.5 and sunk.fullness() < 0.2
  expect after_drag(spot(0.94, 0), spot(0.5, 1), above: sunk).fullness() > 0.99
}

test "the ship can be dragged and tapped while a moon that has set is behind it" {
  passing = Sky { ..midnight, phase: 0.1, ship_x: 0.94 }
  dragged = after_drag(spot(0.94, 0), spot(0.5, 0), above: passing)
  expect (dragged.ship_x - 0.5).abs() < 0.001 and dragged.phase == passing.phase
  expect not after_drag(spot(0.94, 0), spot(0.94, 0), above: passing).is_lamp_lit
}

test "a drag through empty sky or water moves nothing" {
  expect after_drag(spot(0.8, 0.58), spot(0.3, 0.5)) == midnight
  expect after_drag(spot(0.7, -2), spot(0.7, 0)) == midnight
}
