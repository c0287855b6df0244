import ../rules/sky { middle_of }
import ./layout { ground_y }

test "the newest band is drawn first, and each is as high as its carbon makes it" {
  var bed = Seabed()
  for (carbon, light) in [(2000, 1500), (500, 2700)] {
    for column in 0..column_count { bed.settle(column, carbon) }
    bed.bury([light; column_count])
  }

  rows = buried(bed)
  expect rows.size == 2 * column_count
  (newer, older) = (rows[9], rows[column_count + 9])
  expect (newer.light, older.light) == (2700, 1500)
  expect older.height == 4 * newer.height > 0
}

test "a heap is spread evenly over seven columns, even across the edge, and keeps its bulk" {
  var layer: Layer = List.filled(column_count, 0)
  layer[1] = 16_000
  in_units = List.filled_by(column_count, column => (height_of(layer, column) / 0.000006).round())
  expect in_units[254..] + in_units[..5] == [1000, 2000, 3000, 4000, 3000, 2000, 1000]
  expect in_units[5..254].all(height => height == 0)
}

test "the carbon that counts as in sight reaches past the bottom of the picture" {
  layer: Layer = List.filled(column_count, carbon_in_sight)
  for column in 0..column_count {
    expect ground_y(middle_of(column)) + height_of(layer, column) > 1.005
  }
}
