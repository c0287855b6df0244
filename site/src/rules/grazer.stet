// One animal, and what it does on its turn.
import ./algae { Algae }
import ./choice { Hunger, Visibility, choose_depth, choose_limit, starving }
import ./dice { Dice }
import ./pellets { Pellet, Pellets }
import ./units {
  Depth, Light, Lighting, Place, column_at, column_count, column_width, floor_depth, light_at,
  meter, slice_width,
}

// `pace` is the farthest that it can rise in one turn.
pub table Kind  | label: Str      | visibility: Visibility | pace: Depth {
  copepod       | "Copepod"       | 94                     | 240
  sea_butterfly | "Sea butterfly" | 116                    | 190
  krill         | "Krill"         | 146                    | 290
}

// The units of carbon that an animal holds.
pub const full = starving
pub type Gut = Int where 0 <= it <= full

// An animal only digests a meal into pellets once it's resting this far down.
const resting_depth = 200 * meter

// What an animal is born with.
pub data Traits { kind: Kind, visibility: Visibility, feeding_depth: Depth }

pub data Position { place: Place, depth: Depth }

// `came_from` is where it was before its last turn.
pub data Grazer { traits: Traits, gut: Gut, at: Position, came_from: Position }

// It hatches hungry, at the depth that it would choose.
pub fn Grazer.hatch(lighting: Lighting, edit dice: Dice) -> Grazer {
  claim result.gut == 0

  kind: Kind = match dice.below(100) {
    0..=57 => :copepod
    58..=74 => :sea_butterfly
    else => :krill
  }

  visibility = kind.visibility + dice.below(12)
  feeding_depth = 5 * meter + dice.below(70 * meter) + dice.below(25 * meter)
  place = dice.below(slice_width)
  depth =
    choose_depth(choose_limit(starving, visibility), feeding_depth, lighting[column_at(place)])
  at = Position { place, depth }
  Grazer { traits: Traits { kind, visibility, feeding_depth }, gut: 0, at, came_from: at }
}

pub fn Grazer.hunger(self) -> Hunger { full - @gut }

pub fn Grazer.limit(self) -> Light { choose_limit(@hunger(), @traits.visibility) }

pub proof fn an_animal_picks_its_best_limit(animal: Grazer, other: Light) {
  claim choice.worth(animal.limit(), full - animal.gut, animal.traits.visibility)
    >= choice.worth(other, full - animal.gut, animal.traits.visibility)

  choice.no_limit_is_worth_more(animal.hunger(), animal.traits.visibility, other)
}

// The depth that it picks under this light.
pub fn Grazer.goal(self, lighting: Lighting) -> Depth {
  spec overhead = lighting[@at.place / column_width]
  claim result >= @traits.feeding_depth and light_at(overhead, result) <= @limit()
  claim every depth in @traits.feeding_depth..result { light_at(overhead, depth) > @limit() }

  choose_depth(@limit(), @traits.feeding_depth, lighting[column_at(@at.place)])
}

pub proof fn the_hungrier_twin_is_never_the_shyer(a: Grazer, b: Grazer, lighting: Lighting) {
  require a.traits == b.traits and a.gut <= b.gut
  claim a.limit() >= b.limit()
  claim if a.at.place == b.at.place { a.goal(lighting) <= b.goal(lighting) }
}

pub proof fn the_hungrier_twin_is_always_the_bolder(a: Grazer, b: Grazer, lighting: Lighting) {
  require a.traits == b.traits and a.gut < b.gut
  claim a.limit() > b.limit()

  // They only pick the same depth where it's so dark that neither is held back.
  claim if a.at.place == b.at.place and b.goal(lighting) > b.traits.feeding_depth {
    a.goal(lighting) < b.goal(lighting)
  }
}

// One turn takes an animal at least three quarters of the way to its goal, or else as far as it can
// swim, and never past it. All of that is give or take 2 meters.
pub spec fn Grazer.swam_toward(self, goal: Depth) -> Bool {
  (from, to, pace, slack) = (@came_from.depth, @at.depth, @traits.kind.pace, 2 * meter)
  gap = (goal - from).abs()
  min(from, goal) - slack <= to <= max(from, goal) + slack
    and from - pace - slack <= to <= from + 2 * pace + slack
    and (goal - to).abs()
      <= gap - min(gap * 3 / 4, if goal < from { pace } else { 2 * pace }) + slack
}

// It heads for its goal, and can dive faster than it can rise. The water jostles it too.
pub fn Grazer.swim(edit self, lighting: Lighting, edit dice: Dice) {
  claim @gut == old @gut and @traits == old @traits
  claim @came_from == old @at and @swam_toward(old @goal(lighting))

  // An animal that's hidden doesn't swim out into the light, and one that's well out in it dives.
  spec overhead = lighting[old @at.place / column_width]
  spec excess = light_at(overhead, old @at.depth) - old @limit()
  claim if excess <= 0 { light_at(overhead, @at.depth) <= @limit() + 2 * meter }
  claim if excess > 3 * meter { @at.depth > old @at.depth }

  pace = @traits.kind.pace
  stroke = ((@goal(lighting) - @at.depth) * 3 / 4).clamp(-pace, 2 * pace)
  drift = current(@at.depth) + dice.below(61) - 30
  @came_from = @at
  @at = Position {
    place: (@at.place + drift).floor_mod(slice_width),
    depth: (@at.depth + stroke + dice.below(41) - 20).clamp(0, floor_depth),
  }
}

// The surface flows to the right, and the deep water flows back.
fn current(depth: Depth) -> Int { 30 - depth / 70 }

// It can only reach the algae in its own column, and its own ten meters of water.
pub spec fn Grazer.can_reach(self, cell: Int) -> Bool {
  cell % column_count == @at.place / column_width
    and cell / column_count == @at.depth / (10 * meter)
}

pub fn Grazer.graze(edit self, edit food: Algae, edit dice: Dice) {
  claim @gut + food.carbon() == old @gut + old food.carbon()
  claim @gut == old @gut or (@gut == old @gut + 1 and @at.depth < 120 * meter)
  claim every cell, stock in old food.cells { food.cells[cell] == stock or @can_reach(cell) }

  if @gut < full and food.bite(column_at(@at.place), @at.depth, edit dice) { @gut += 1 }
}

// A well-fed animal burns more, and what it breathes out goes back to the air.
pub fn Grazer.breathe(edit self, edit air: Size, edit dice: Dice) {
  claim @gut + air == old @gut + old air

  if dice.below(180) < @gut {
    @gut -= 1
    air += 1
  }
}

pub fn Grazer.digest(edit self, edit falling: Pellets, edit dice: Dice) {
  claim @gut + falling.carbon() == old @gut + old falling.carbon()
  claim if @at.depth < 200 * meter { identical(falling, old falling) }

  // A pellet starts from where the animal is.
  claim falling.sinking == old falling.sinking or any carbon: pellets.Load {
    falling.sinking == old falling.sinking + [Pellet { place: @at.place, depth: @at.depth, carbon }]
  }

  if @at.depth < resting_depth or @gut < 3 or dice.below(44) > 0 { return }
  carbon = min(@gut, pellets.heaviest)
  falling.release(Pellet { place: @at.place, depth: @at.depth, carbon })
  @gut -= carbon
}
