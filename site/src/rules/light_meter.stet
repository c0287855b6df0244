// Measures how bright a night was, in each column.
import ./units { Column, Lighting, brightest, column_count, starlight }

pub type LightMeter {
  pub readonly totals: [Size; column_count] = [0; column_count],
  pub readonly readings: Size = 0,
}
  claim every total in @totals { total <= @readings * brightest }

pub fn LightMeter.new() -> LightMeter {
  claim result.readings == 0 and every total in result.totals { total == 0 }

  LightMeter {}
}

// It has one more reading than the earlier meter, which is this one.
pub spec fn LightMeter.has_added(self, lighting: Lighting, earlier: LightMeter) -> Bool {
  @readings == earlier.readings + 1
    and every column: Column { @totals[column] == earlier.totals[column] + lighting[column] }
}

pub fn LightMeter.expose(edit self, lighting: Lighting) {
  claim @has_added(lighting, old self)

  for column, light in lighting { @totals[column] += light }
  @readings += 1
}

pub fn LightMeter.average(self) -> Lighting {
  claim never panics
  claim every column: Column {
    result[column] == if @readings == 0 { starlight } else { @totals[column] / @readings }
  }

  var lighting: Lighting = [starlight; column_count]
  if @readings == 0 { return lighting }
  for column, total in @totals { lighting[column] = total / @readings }
  lighting
}
