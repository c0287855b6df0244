// A count of the carbon in each pool, for showing.
import ./ocean { Ocean, carbon_in }

pub data Census { air: Int, algae: Int, animals: Int, pellets: Int, sediment: Int }

pub fn Census.of(sea: Ocean) -> Census {
  claim result.air + result.algae + result.animals + result.pellets + result.sediment
    == 1_000_000_000

  Census {
    air: sea.air,
    algae: sea.algae.carbon(),
    animals: carbon_in(sea.grazers),
    pellets: sea.pellets.carbon(),
    sediment: sea.seabed.carbon,
  }
}

pub fn Census.total(self) -> Int { @air + @algae + @animals + @pellets + @sediment }
