// The whole numbers that the rules measure the ocean in.

// Depths are in tenths of a meter.
pub const meter = 10
pub const floor_depth = 600 * meter
pub type Depth = Int where 0 <= it <= floor_depth

// A Place runs from left to right, and whatever drifts off one side comes back at the other.
pub const column_count = 256
pub const column_width = 128
pub const slice_width = column_count * column_width
pub type Place = Int where 0 <= it < slice_width
pub type Column = Int where 0 <= it < column_count

pub fn column_at(place: Place) -> Column { place / column_width }

// Light is on a logarithmic scale, on which each unit of Depth takes away one unit of Light. So
// every 50 meters of water make it ten times darker.
pub const tenfold = 50 * meter
pub const starlight = 1500
pub const full_moonlight = 2700
pub const sunlight = 5500
pub const brightest = 6000
pub type Light = Int where 0 <= it <= brightest

// The light that falls on each column of the surface.
pub type Lighting = [Light; column_count]

pub fn light_at(surface: Light, depth: Depth) -> Light { max(surface - depth, 0) }

// Times are in minutes, from a midnight.
pub const hour = 60
pub const day = 24 * hour

// The clock moves ten minutes at a time, since single minutes go by too fast to read. Rewind goes
// by the time that it shows.
pub fn on_clock(minute: Size) -> Size { minute - minute % 10 }
