// Where things go in the picture, which is 1.0 high and as wide as its aspect ratio.
import shading { sin }
import ../rules/units { floor_depth }

pub const surface_y: F32 = 0.21
pub const floor_y: F32 = 0.81

// How far above the surface an altitude of 1.0 is.
const sky_height: F32 = 0.165

pub fn y_of_depth(depth: F32) -> F32 { surface_y + depth * ((floor_y - surface_y) / floor_depth) }

pub fn depth_of_y(y: F32) -> F32 { (y - surface_y) * (floor_depth / (floor_y - surface_y)) }

pub fn y_of_altitude(altitude: F32) -> F32 { surface_y - altitude * sky_height }

pub fn altitude_of_y(y: F32) -> F32 { (surface_y - y) / sky_height }

// The top of the mud, which rolls gently a little above the floor. `x` runs from 0.0 to 1.0.
pub fn ground_y(x: F32) -> F32 {
  floor_y - 0.007 + sin(x * 7 + 1) * 0.005 + sin(x * 19) * 0.002
}
