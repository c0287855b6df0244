// Measures how bright a night was, in each column.
import ./units { Lighting, column_count, starlight }

pub type LightMeter { totals: [Size; column_count] = [0; column_count], readings: Size = 0 }

pub fn LightMeter.new() -> LightMeter { LightMeter {} }

pub fn LightMeter.expose(edit self, lighting: Lighting) {
  for column, light in lighting { @totals[column] += light }
  @readings += 1
}

pub fn LightMeter.average(self) -> Lighting {
  var lighting: Lighting = [starlight; column_count]
  if @readings == 0 { return lighting }
  for column, total in @totals { lighting[column] = total / @readings }
  lighting
}
