import ./rules/ocean { carbon_in }

test "a paused ledger counts the ocean as it stands" {
  var current = Session(1)
  current.advance(0.2)
  current.obey(:set_pace(:paused))
  current.advance(0.1)

  (shown, sea) = (current.status().carbon, current.world.ocean)
  expect (shown.air, shown.animals) == (sea.air, carbon_in(sea.grazers))
}
