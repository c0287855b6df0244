test "each band holds what settled since the one below it was buried" {
  var seabed = Seabed()
  seabed.settle(3, 5)
  seabed.settle(3, 2)
  seabed.bury([1500; column_count])
  seabed.settle(4, 1)
  seabed.bury([2700; column_count])
  seabed.settle(3, 20)

  expect seabed.bands.map(band => (band.thickness[3], band.thickness[4])) == [(7, 0), (0, 1)]
  expect seabed.bands.map(band => band.lighting[0]) == [1500, 2700]
  expect seabed.fresh[3] == 20 and seabed.carbon == 28
}

test "a night that leaves nothing still has its band" {
  var seabed = Seabed()
  seabed.bury([2700; column_count])
  expect seabed.bands.map(band => band.carbon()) == [0]
}
