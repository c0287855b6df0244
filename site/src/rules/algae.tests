import ./units { full_moonlight, sunlight, tenfold }

fn grown(lighting: Lighting, minutes: Int, air_at_first: Size = 10_000_000) -> Algae {
  var algae = Algae(), dice = Dice(1), air = air_at_first
  for _ in 0..minutes { algae.grow(edit air, lighting, edit dice) }
  algae
}

test "algae don't grow by moonlight" {
  expect grown([full_moonlight; column_count], 60).carbon() == 0
}

test "algae grow more slowly in a cloud's shadow" {
  var lighting: Lighting = [sunlight; column_count]
  lighting[7] = sunlight - tenfold
  algae = grown(lighting, 60)
  expect 0 < algae.cells[7] < algae.cells[8] * 4 / 5
}

test "algae stop growing when the air has no carbon left" {
  expect grown([sunlight; column_count], 60, air_at_first: 500).carbon() == 500
}

test "bites empty one cell, and then find nothing" {
  var algae = grown([sunlight; column_count], 10), dice = Dice(2)
  (cell, before) = (3 * column_count + 9, algae.cells[3 * column_count + 9])
  var eaten = 0
  for _ in 0..50_000 {
    if algae.bite(9, 35 * meter, edit dice) { eaten += 1 }
  }

  expect eaten == before > 0
  expect algae.cells[cell] == 0
}
