// The sediment, which keeps a band for every night.
import ./units { Column, Lighting, column_count }

// The carbon that has settled in each column, which is also how thick it lies there.
pub type Layer = List<Size> where it.size == column_count

// What one night's feeding left behind, and how brightly each column was lit on that night.
pub data Band { thickness: Layer, lighting: Lighting }

pub fn Band.carbon(self) -> Int { @thickness.sum() }

// The oldest band comes first. `fresh` lies on top of them all, and is still growing.
pub type Seabed {
  pub readonly bands: List<Band>,
  pub readonly fresh: Layer,
  pub readonly carbon: Size = 0,
}
  claim @carbon == @bands.sum(band => band.thickness.sum()) + @fresh.sum()

pub fn Seabed.new() -> Seabed { Seabed { bands: [], fresh: List.filled(column_count, 0) } }

// Every band of the earlier seabed is still here, in the same place and just as it was.
pub spec fn Seabed.builds_on(self, earlier: Seabed) -> Bool {
  @bands.size >= earlier.bands.size and every index, band in earlier.bands { @bands[index] == band }
}

pub fn Seabed.settle(edit self, column: Column, carbon: Size) {
  claim @carbon == old @carbon + carbon
  claim @fresh[column] == old @fresh[column] + carbon
  claim every other: Column { other == column or @fresh[other] == old @fresh[other] }
  claim @bands == old @bands

  @fresh[column] += carbon
  @carbon += carbon
}

// Makes the fresh layer into a band, on top of the others.
pub fn Seabed.bury(edit self, lighting: Lighting) {
  claim @carbon == old @carbon
  claim @bands == old @bands + [Band { thickness: old @fresh, lighting }]
  claim every column: Column { @fresh[column] == 0 }

  @bands.push(Band { thickness: replace(edit @fresh, List.filled(column_count, 0)), lighting })
}
