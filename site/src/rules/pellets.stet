// The pellets that animals release, which sink until they settle on the seabed.
import ./seabed { Seabed }
import ./units { Depth, Place, column_at, floor_depth }

pub const heaviest = 8
pub type Load = Int where 1 <= it <= heaviest

pub data Pellet { place: Place, depth: Depth, carbon: Load }

// How far it sinks in a minute. Heavy ones are faster, and its place stands in for its shape.
pub fn Pellet.speed(self) -> Depth { 7 + @carbon + @place % 4 }

pub type Pellets { pub readonly sinking: List<Pellet> }

pub fn Pellets.new() -> Pellets { Pellets { sinking: [] } }

pub fn Pellets.carbon(self) -> Int { @sinking.sum(pellet => pellet.carbon) }

pub fn Pellets.release(edit self, pellet: Pellet) {
  claim @sinking == old @sinking + [pellet]

  @sinking.push(pellet)
}

// Lets them all sink for a minute.
pub fn Pellets.sink(edit self, edit seabed: Seabed) {
  claim @carbon() + seabed.carbon == old @carbon() + old seabed.carbon
  claim seabed.bands == old seabed.bands

  var still_sinking = List<Pellet>()
  for pellet in @sinking {
    depth = pellet.depth + pellet.speed()
    if depth < floor_depth {
      still_sinking.push(Pellet { ..pellet, depth })
    } else {
      seabed.settle(column_at(pellet.place), pellet.carbon)
    }
  }

  @sinking = still_sinking
}
