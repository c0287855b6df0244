// How far a point is outside a shape, which is negative inside it.
import shading { Vec2, saturate }

pub fn box(at: Vec2, center: Vec2, half_size: Vec2) -> F32 {
  past = (at - center).abs() - half_size
  past.max(Vec2.zero()).length() + min(max(past.x, past.y), 0)
}

pub fn line(at: Vec2, from: Vec2, to: Vec2) -> F32 {
  along = saturate((at - from).dot(to - from) / (to - from).length_squared())
  (at - from.mix(to, along)).length()
}

// This is only exact across the oval's narrower way.
pub fn oval(at: Vec2, center: Vec2, radii: Vec2) -> F32 {
  (((at - center) / radii).length() - 1) * min(radii.x, radii.y)
}
