import ./rules/units { column_count, sunlight }

const noon: Lighting = [sunlight; column_count]

test "an animal can be tagged by its kind" {
  (sea, kind) = (Ocean(1, 200, 0, noon), each(Kind.copepod, Kind.sea_butterfly, Kind.krill))
  expect Tag.any(kind, sea).map(found => sea.grazers[found.index].traits.kind) == kind
}

test "the track covers the last two days, of which half is daylight" {
  var sea = Ocean(1, 10, 0, noon), tagged = Tag { index: 3 }
  for _ in 0..2 * day + 200 {
    sea.step([0; column_count])
    tagged.record(sea)
  }

  expect tagged.track.size == 144 and tagged.track.count(fix => fix.is_day) == 72
  expect tagged.track.last()?.depth == sea.grazers[3].at.depth
}
