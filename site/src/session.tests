import shading { vec2 }
import ./opening
import ./picture/scene { Scene }
import ./picture/swarm { Speck }
import ./rules/ocean { carbon_in }

test "a paused ledger counts the ocean as it stands" {
  var current = Session(1)
  current.advance(0.2)
  current.obey(:set_pace(:paused))
  current.advance(0.1)

  (carbon, sea) = (current.status().carbon, current.world.ocean)
  expect (carbon.air, carbon.animals) == (sea.air, carbon_in(sea.grazers))
}

fn drawn_spot(world: World, index: Size, width: F32) -> Spot {
  along = swarm.progress(world.ocean, world.ocean.shift_of(index), F32(world.part_minute))
  now = Scene(world.sky, world.seconds(), width, 0)
  Spot { at: Speck.of(world.ocean.grazers[index], index).point(along, now), width }
}

test "a tap on an animal in the first screen follows that one" {
  var current = Session(1)
  current.obey(:press(drawn_spot(current.world, 77, 1.5)))
  expect current.followed?.index == 77
}

test "at any time of day and in any window, a tap follows the animal that's drawn there" {
  set_time_limit(4m)
  var current = Session(1)
  for round in 0..24 {
    current.advance(2.53)
    for width in [F32(0.6), 1.3, 2.4] {
      index = round * 4001
      spot = drawn_spot(current.world, index, width)

      // One that's behind the lens can only be tapped once the lens has been put away.
      if current.is_on_lens(spot) {
        current.obey(:untag)
        current.advance(0)
      }

      current.obey(:press(spot))
      expect current.followed?.index == index or current.hand.is_holding()
    }
  }
}

// It's 18:42 on the first day.
fn past_the_first_hour() -> Session {
  var current = Session(1)
  for _ in 0..30 { current.advance(0.1) }
  current
}

test "going back lets go of the ship, so that it stays where it was on the hour" {
  var current = past_the_first_hour()
  current.obey(:press(Spot { at: vec2(0.7, surface_y), width: 1 }))
  is_dragged = each(false, true)
  if is_dragged {
    current.obey(:move_to(Spot { at: vec2(0.3, surface_y), width: 1 }))
  }

  current.advance(0.1)
  expect current.hand.is_holding() and (current.world.sky.ship_x < 0.4) == is_dragged

  current.rewind(current.world.ocean.minute)
  current.advance(0.1)
  current.obey(:release)
  expect (current.world.sky.ship_x - 0.697).abs() < 0.0001 and current.world.sky.is_lamp_lit
}

test "an animal that was chosen since the hour stays followed, and its track starts there" {
  var current = past_the_first_hour()
  current.obey(:tag(:krill))
  current.advance(0.1)
  krill = current.followed?.index else panic("there should be a krill")

  current.rewind(current.world.ocean.minute)
  current.advance(0.1)
  profile = current.status().followed else panic("it should still be followed")
  expect profile.animal == current.world.ocean.grazers[krill]
  expect profile.track.map(fix => (fix.minute, fix.depth))
    == [(opening.minute + 30, profile.animal.at.depth)]
}

test "a second press before the next frame pauses again, though there's no earlier hour" {
  var current = past_the_first_hour()
  clock_minute = current.status().minute
  current.rewind(clock_minute)
  current.obey(:set_pace(:fast))
  current.rewind(clock_minute)
  current.advance(0.1)
  expect current.status().minute == opening.minute + 30
}

test "a tap goes by the lens that's on the screen, though a press has just moved it" {
  var current = past_the_first_hour()
  (copepod, on_lens) = (current.followed?.index, Spot { at: vec2(1.37, 0.665), width: 1.5 })
  current.rewind(current.world.ocean.minute)
  current.obey(:press(on_lens))
  expect current.followed?.index == copepod

  current.advance(0.1)  // At 18:00 it's drawn higher up.
  current.obey(:press(on_lens))
  expect current.followed?.index != copepod
}

test "the ship can be tapped and picked up where it's over the lens" {
  var current = Session(1)
  current.obey(:move_ship(0.87))
  current.advance(0)
  (copepod, on_both) = (copy current.followed, Spot { at: vec2(0.87, 0.244), width: 1 })
  expect current.is_on_lens(on_both)

  for request in [Request.press(on_both), :release] { current.obey(request) }
  expect not current.world.sky.is_lamp_lit

  for request in [
    Request.press(on_both),
    :move_to(Spot { ..on_both, at: vec2(0.3, 0.244) }),
    :release,
  ] {
    current.obey(request)
  }

  expect (current.world.sky.ship_x - 0.3).abs() < 0.001 and current.followed == copepod
}
