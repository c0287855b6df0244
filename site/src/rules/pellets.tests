import ./units { column_width, meter }

test "a pellet lands straight below where it was released, and a heavy one lands first" {
  var pellets = Pellets(), seabed = Seabed()
  pellets.release(Pellet { place: 5 * column_width, depth: 450 * meter, carbon: 3 })
  pellets.release(Pellet { place: 9 * column_width, depth: 450 * meter, carbon: 8 })
  for _ in 0..99 { pellets.sink(edit seabed) }
  expect seabed.carbon == 0

  pellets.sink(edit seabed)
  expect (seabed.fresh[5], seabed.fresh[9], pellets.carbon()) == (0, 8, 3)

  for _ in 0..50 { pellets.sink(edit seabed) }
  expect (seabed.fresh[5], seabed.fresh[9], pellets.carbon()) == (3, 8, 0)
}
