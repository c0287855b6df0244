import ./rules/units { column_count, sunlight }

const noon: Lighting = [sunlight; column_count]

test "an animal can be tagged by its kind" {
  (sea, kind) = (Ocean(1, 200, 0, noon), each(Kind.copepod, Kind.sea_butterfly, Kind.krill))
  expect Tag.any(kind, sea).map(found => sea.grazers[found.index].traits.kind) == kind
}

test "the track covers the last two days, of which half is daylight" {
  var sea = Ocean(1, 10, 0, noon), tagged = Tag { index: 3 }
  for _ in 0..2 * day + 200 {
    sea.step([0; column_count])
    tagged.record(sea)
  }

  expect tagged.track.size == 144 and tagged.track.count(fix => fix.is_day) == 72
  expect tagged.track.last()?.depth == sea.grazers[3].at.depth
}

test "a track that's been taken back goes on as if the undone part had never been" {
  var sea = Ocean(1, 10, 0, noon), tagged = Tag { index: 3 }
  for _ in 0..120 {
    sea.step([0; column_count])
    tagged.record(sea)
  }

  var undone = copy sea, taken_back = copy tagged
  for _ in 0..90 {
    undone.step([0; column_count])
    taken_back.record(undone)
  }

  taken_back.rewind(sea)
  for _ in 0..45 {
    taken_back.record(sea)
    tagged.record(sea)
    sea.step(noon)
  }

  expect taken_back == tagged
  expect tagged.track.map(fix => fix.minute) == [1, 20, 40, 60, 80, 100, 120, 140, 160]
}
