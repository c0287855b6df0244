// A count of the carbon in each pool, for showing.
import ./ocean { Ocean }

pub data Census { air: Int, algae: Int, animals: Int, pellets: Int, sediment: Int }

// Each figure is what a count of that pool's own members would give.
pub spec fn Census.is_true_of(self, sea: Ocean) -> Bool {
  @air == sea.air
    and @algae == sea.algae.cells.sum()
    and @animals == sea.grazers.sum(animal => animal.gut)
    and @pellets == sea.pellets.sinking.sum(pellet => pellet.carbon)
    and @sediment == sea.seabed.bands.sum(band => band.thickness.sum()) + sea.seabed.fresh.sum()
}

pub fn Census.of(sea: Ocean) -> Census {
  claim result.is_true_of(sea)
  claim result.air + result.algae + result.animals + result.pellets + result.sediment
    == 1_000_000_000

  Census {
    air: sea.air,
    algae: sea.algae.carbon(),
    animals: sea.in_guts,
    pellets: sea.pellets.carbon(),
    sediment: sea.seabed.carbon,
  }
}

pub fn Census.total(self) -> Int { @air + @algae + @animals + @pellets + @sediment }
