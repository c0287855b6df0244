import ../rules/units { Lighting, day }

// No two nights have the same light, so a row can only match its own.
fn light_of(night: Int) -> Lighting { [1000 + 20 * night; column_count] }

// Some 20 of these bands fill the picture, so with this many, most are left out.
const past = 46

test "at each nightfall the GPU gets the newest bands, and only enough to fill the picture" {
  var sea = Ocean.with_past(1, 0, day / 2, light_of(0), List.filled_by(past, k => light_of(k + 1)))
  var mud = Sediment()
  for night in past + 1..=past + 6 {
    for _ in 0..day { sea.step(light_of(night)) }
    mud.catch_up(sea)

    expect mud.fresh.cells.read()[9].light == F32(light_of(night)[9])
    rows = mud.buried.cells.read()
    for row in 0..mud.buried.height {
      expect rows[row * column_count + 9].light == F32(light_of(night - 1 - row)[9])
    }

    // The oldest are left out, and the rest fill the picture.
    expect mud.buried.height < sea.seabed.bands.size
    expect List.filled_by(mud.buried.height, row => rows[row * column_count + 9].height).sum()
      > 0.205
  }
}
