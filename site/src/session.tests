import ./picture/scene { Scene }
import ./picture/swarm { Speck }
import ./rules/ocean { carbon_in }

test "a paused ledger counts the ocean as it stands" {
  var current = Session(1)
  current.advance(0.2)
  current.obey(:set_pace(:paused))
  current.advance(0.1)

  (shown, sea) = (current.status().carbon, current.world.ocean)
  expect (shown.air, shown.animals) == (sea.air, carbon_in(sea.grazers))
}

fn drawn_spot(shown: World, index: Size, width: F32) -> Spot {
  along = swarm.progress(shown.ocean, shown.ocean.shift_of(index), F32(shown.part_minute))
  now = Scene(shown.sky, shown.seconds(), width, 0)
  Spot { at: Speck.of(shown.ocean.grazers[index], index).point(along, now), width }
}

test "a tap on an animal in the first screen follows that one" {
  var current = Session(1)
  current.obey(:press(drawn_spot(current.world, 77, 1.5)))
  expect current.followed?.index == 77
}

test "at any time of day and in any window, a tap follows the animal that's drawn there" {
  set_time_limit(4m)
  var current = Session(1)
  for round in 0..24 {
    current.advance(2.53)
    for width in [F32(0.6), 1.3, 2.4] {
      index = round * 4001
      current.obey(:press(drawn_spot(current.world, index, width)))
      expect current.followed?.index == index or current.hand.is_holding()
    }
  }
}
