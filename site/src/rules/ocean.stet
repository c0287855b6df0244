// The whole slice of ocean, and the carbon that goes round in it.
import ./algae { Algae }
import ./dice { Dice }
import ./grazer { Grazer }
import ./light_meter { LightMeter }
import ./packing { PackedGrazers }
import ./pellets { Pellet, Pellets }
import ./seabed { Seabed }
import ./units { Column, Light, Lighting, column_count, day, hour, meter, starlight, sunlight }

pub const all_carbon = 1_000_000_000

// The animals are split into shifts, and one shift takes its turn each minute.
pub const shift_count = 10
pub type Shift = Int where 0 <= it < shift_count

// A night's light is measured between these times, which leaves out the twilight. Its pellets fall
// all through the next day, so its band is buried as the next night begins.
pub const nightfall = 21 * hour
pub const night_end = 3 * hour

// Other modules can't write these fields, so nothing that they do can make or lose carbon.
pub type Ocean {
  pub readonly minute: Size,
  pub readonly air: Size = all_carbon,
  pub readonly algae: Algae = Algae(),
  pub readonly grazers: List<Grazer>,
  pub readonly in_guts: Int = 0,
  pub readonly pellets: Pellets = Pellets(),
  pub readonly seabed: Seabed = Seabed(),
  pub readonly night_light: LightMeter = LightMeter(),
  dice: Dice,
}
  claim @air + @algae.carbon() + carbon_in(@grazers) + @pellets.carbon() + @seabed.carbon
    == all_carbon
  // This running total saves a census from visiting every animal.
  claim @in_guts == carbon_in(@grazers)

pub fn carbon_in(grazers: [Grazer]) -> Int { grazers.sum(animal => animal.gut) }

// An ocean of hungry animals, with all of its carbon still in the air.
pub fn Ocean.new(seed: u32, population: Size, minute: Size, lighting: Lighting) -> Ocean {
  var dice = Dice(seed), grazers = List<Grazer>()
  for _ in 0..population { grazers.push(Grazer.hatch(lighting, edit dice)) }

  Ocean { minute, grazers, dice }
}

// Where a shift's animals begin and end in `grazers`.
pub fn Ocean.bounds_of(self, shift: Shift) -> (Size, Size) {
  (@grazers.size * shift / shift_count, @grazers.size * (shift + 1) / shift_count)
}

pub fn Ocean.shift_of(self, index: Size) -> Shift {
  require index < @grazers.size

  ((index + 1) * shift_count - 1) / @grazers.size
}

// An animal is in the shift that `shift_of` gives, and no other.
pub proof fn every_animal_has_one_shift(sea: Ocean, index: Size, shift: Shift) {
  require index < sea.grazers.size
  claim sea.is_in_shift(index, shift) == (sea.shift_of(index) == shift)
}

spec fn Ocean.is_in_shift(self, index: Int, shift: Shift) -> Bool {
  @grazers.size * shift / 10 <= index < @grazers.size * (shift + 1) / 10
}

// It only ate if it was in the top 120 meters, and then swam toward the depth that it picked.
spec fn took_turn(before: Grazer, after: Grazer, lighting: Lighting) -> Bool {
  after.traits == before.traits
    and (after.gut <= before.gut or before.at.depth < 120 * meter)
    and after.came_from == before.at
    and after.swam_toward(Grazer { ..before, gut: after.gut }.goal(lighting))
}

// The earlier pellets are all still there, and any others are where one of these animals is.
spec fn has_only_gained(pellets: [Pellet], earlier: [Pellet], animals: [Grazer]) -> Bool {
  pellets.size >= earlier.size and every index, pellet in pellets {
    if index < earlier.size {
      pellet == earlier[index]
    } else {
      any animal in animals {
        animal.at.place == pellet.place and animal.at.depth == pellet.depth
      }
    }
  }
}

spec fn is_only_grazed(food: Algae, earlier: Algae, animals: [Grazer]) -> Bool {
  every cell, stock in earlier.cells {
    food.cells[cell] >= stock or any animal in animals { animal.can_reach(cell) }
  }
}

// Lets a minute pass under this light.
pub fn Ocean.step(edit self, lighting: Lighting) {
  // Buried bands keep their order and thickness, and each nightfall adds one.
  claim @seabed.builds_on(old @seabed)
  claim @seabed.bands.size
    == old @seabed.bands.size + (if @minute % day == nightfall { 1 } else { 0 })

  // What lands is added to the fresh layer, and nightfall buries all of that.
  claim every column: Column {
    settled = old @seabed.fresh[column] + (old @pellets).landing_in(column)
    if @minute % day == nightfall {
      @seabed.bands[old @seabed.bands.size].thickness[column] == settled
        and @seabed.fresh[column] == 0
    } else {
      @seabed.fresh[column] == settled
    }
  }

  // A pellet starts at an animal, and goes straight down with all of its carbon until it lands.
  claim has_only_gained(@pellets.sinking, (old @pellets).after_a_minute(), old @grazers)

  // Algae only get fewer where there's an animal to eat them.
  claim is_only_grazed(@algae, old @algae, old @grazers)

  // The meter reads each minute from 21:00 until 03:00, and the next band gets its average.
  claim if @minute % day == 21 * hour {
    @seabed.bands[old @seabed.bands.size].lighting == (old @night_light).average()
      and @night_light.has_added(lighting, LightMeter())
  } else if 3 * hour <= @minute % day < 21 * hour {
    @night_light == old @night_light
  } else {
    @night_light.has_added(lighting, old @night_light)
  }

  // Each animal takes a turn every ten minutes, and nothing else changes it.
  claim @minute == old @minute + 1
  claim @grazers.size == old @grazers.size
  claim every index, before in old @grazers {
    if @is_in_shift(index, @minute % 10) {
      took_turn(before, @grazers[index], lighting)
    } else {
      @grazers[index] == before
    }
  }

  @minute += 1
  @algae.grow(edit @air, lighting, edit @dice)
  @pellets.sink(edit @seabed)
  @take_turns(@minute % shift_count, lighting)

  time = @minute % day
  if time == nightfall { @begin_night() }
  if time >= nightfall or time < night_end { @night_light.expose(lighting) }
}

fn Ocean.take_turns(edit self, shift: Shift, lighting: Lighting) {
  claim has_only_gained(@pellets.sinking, old @pellets.sinking, old @grazers)
  claim is_only_grazed(@algae, old @algae, old @grazers)
  claim @grazers.size == old @grazers.size
  claim every index, before in old @grazers {
    if @is_in_shift(index, shift) {
      took_turn(before, @grazers[index], lighting)
    } else {
      @grazers[index] == before
    }
  }

  (first, end) = @bounds_of(shift)
  for index in first..end {
    // Carbon is conserved because each animal's turn conserves it.
    invariant @air + @algae.carbon() + carbon_in(@grazers) + @pellets.carbon() + @seabed.carbon
      == all_carbon
    invariant has_only_gained(@pellets.sinking, old @pellets.sinking, old @grazers)
    invariant is_only_grazed(@algae, old @algae, old @grazers)
    invariant every other, before in old @grazers {
      if first <= other < index {
        took_turn(before, @grazers[other], lighting)
      } else {
        @grazers[other] == before
      }
    }

    edit animal = @grazers[index]
    gut_before = animal.gut
    animal.digest(edit @pellets, edit @dice)
    animal.breathe(edit @air, edit @dice)
    animal.graze(edit @algae, edit @dice)
    animal.swim(lighting, edit @dice)
    @in_guts += animal.gut - gut_before
  }
}

fn Ocean.begin_night(edit self) {
  @seabed.bury(@night_light.average())
  @night_light = LightMeter()
}

// ## Keeping an ocean for later

// All that an ocean held at one minute, down to its dice.
pub type PackedOcean {
  pub readonly minute: Size,
  air: Size,
  algae: Algae,
  grazers: PackedGrazers,
  in_guts: Int,
  pellets: Pellets,
  pub readonly seabed: Seabed,
  night_light: LightMeter,
  dice: Dice,
}
  claim @air + @algae.carbon() + @in_guts + @pellets.carbon() + @seabed.carbon == all_carbon
  claim @in_guts == carbon_in(@grazers.unpack())

pub fn Ocean.pack(self) -> PackedOcean {
  claim identical(result.unpack(), self)

  PackedOcean {
    minute: @minute,
    air: @air,
    algae: @algae,
    grazers: PackedGrazers.of(@grazers),
    in_guts: @in_guts,
    pellets: @pellets,
    seabed: @seabed,
    night_light: @night_light,
    dice: @dice,
  }
}

pub fn PackedOcean.unpack(self) -> Ocean {
  Ocean {
    minute: @minute,
    air: @air,
    algae: @algae,
    grazers: @grazers.unpack(),
    in_guts: @in_guts,
    pellets: @pellets,
    seabed: @seabed,
    night_light: @night_light,
    dice: @dice,
  }
}

// ## The past

// An ocean that's already alive. Playing the earlier nights out would take too long, so their
// sediment is estimated from their light, and the algae are grown in a steady `daylight`. All of
// its carbon still comes out of the air.
pub fn Ocean.with_past(
  seed: u32,
  population: Size,
  minute: Size,
  lighting: Lighting,
  nights: [Lighting],
  daylight: Lighting = [sunlight; column_count],
) -> Ocean {
  var ocean = Ocean(seed, population, minute, lighting)
  for number, night in nights {
    if number > 0 { ocean.begin_night() }
    ocean.estimate_night(night)
  }

  ocean.sunbathe(5 * hour, daylight)
  ocean.serve_a_meal()
  ocean.sunbathe(5 * hour, daylight)
  ocean
}

fn Ocean.estimate_night(edit self, lighting: Lighting) {
  @night_light.expose(lighting)
  for column, light in lighting {
    carbon = min(usual_sediment(light) * (900 + @dice.below(200)) / 1000, @air)
    @air -= carbon
    @seabed.settle(column, carbon)
  }
}

// This curve was fitted to what 100,000 animals leave in an average column, under the two clouds
// that the page opens with. Those shade the algae by day, so a clear sky would leave more.
fn usual_sediment(light: Light) -> Size { max(2050 - max(light - starlight, 0).pow(2) / 1220, 0) }

fn Ocean.sunbathe(edit self, minutes: Size, daylight: Lighting) {
  for _ in 0..minutes { @algae.grow(edit @air, daylight, edit @dice) }
}

fn Ocean.serve_a_meal(edit self) {
  for index in 0..@grazers.size { @serve(index, @dice.below(6) * @dice.below(6)) }
}

fn Ocean.serve(edit self, index: Size, bites: Size) {
  var diner = copy @grazers[index]
  diner.at.depth = diner.traits.feeding_depth
  for _ in 0..bites {
    invariant diner.gut + @algae.carbon() == old @grazers[index].gut + old @algae.carbon()

    diner.graze(edit @algae, edit @dice)
  }

  @in_guts += diner.gut - @grazers[index].gut
  @grazers[index].gut = diner.gut
}
