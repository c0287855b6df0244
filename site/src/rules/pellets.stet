// The pellets that animals release, which sink until they settle on the seabed.
import ./seabed { Seabed }
import ./units { Column, Depth, Place, column_at, column_width, floor_depth, meter }

pub const heaviest = 8
pub type Load = Int where 1 <= it <= heaviest

pub data Pellet { place: Place, depth: Depth, carbon: Load }

// How far it sinks in a minute. Heavy ones are faster, and its place stands in for its shape.
pub fn Pellet.speed(self) -> Depth {
  claim result > 0

  7 + @carbon + @place % 4
}

spec fn Pellet.is_landing(self) -> Bool { @depth + @speed() >= floor_depth }

pub type Pellets { pub readonly sinking: List<Pellet>, total: Int = 0 }
  claim @total == @sinking.sum(pellet => pellet.carbon)
  claim every pellet in @sinking { pellet.depth >= 200 * meter }

pub fn Pellets.new() -> Pellets { Pellets { sinking: [] } }

pub fn Pellets.carbon(self) -> Int { @total }

// The carbon that will reach the floor of a column in the next minute.
pub spec fn Pellets.landing_in(self, column: Column) -> Int {
  @sinking.sum(pellet => pellet.share_for(column))
}

spec fn Pellet.share_for(self, column: Column) -> Int {
  if @is_landing() and @place / column_width == column { @carbon } else { 0 }
}

// The pellets that don't land go straight down.
pub spec fn Pellets.after_a_minute(self) -> [Pellet] {
  @sinking
    .filter(pellet => not pellet.is_landing())
    .map(pellet => Pellet { ..pellet, depth: min(pellet.depth + pellet.speed(), floor_depth) })
}

pub fn Pellets.release(edit self, pellet: Pellet) {
  proved require pellet.depth >= 200 * meter
  claim @sinking == old @sinking + [pellet]

  @sinking.push(pellet)
  @total += pellet.carbon
}

// Lets them all sink for a minute.
pub fn Pellets.sink(edit self, edit seabed: Seabed) {
  claim @carbon() + seabed.carbon == old @carbon() + old seabed.carbon
  claim seabed.bands == old seabed.bands
  claim every column: Column {
    seabed.fresh[column] == old seabed.fresh[column] + (old self).landing_in(column)
  }

  claim @sinking == (old self).after_a_minute()

  var still_sinking = List<Pellet>()
  for index, pellet in @sinking {
    invariant @total
      == still_sinking.sum(kept => kept.carbon) + @sinking[index..].sum(next => next.carbon)

    depth = pellet.depth + pellet.speed()
    if depth < floor_depth {
      still_sinking.push(Pellet { ..pellet, depth })
    } else {
      seabed.settle(column_at(pellet.place), pellet.carbon)
      @total -= pellet.carbon
    }
  }

  @sinking = still_sinking
}
