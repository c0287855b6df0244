test "the newest band is drawn first, and each is as high as its carbon makes it" {
  var bed = Seabed()
  for (carbon, light) in [(2000, 1500), (500, 2700)] {
    for column in 0..column_count { bed.settle(column, carbon) }
    bed.bury([light; column_count])
  }

  rows = buried(bed)
  (newer, older, missing) = (rows[9], rows[column_count + 9], rows[2 * column_count + 9])
  expect (newer.light, older.light) == (2700, 1500)
  expect older.height == 4 * newer.height > 0
  expect missing.height == 0
}
