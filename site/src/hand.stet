// The pointer, and whatever it's dragging across the sky.
import shading { Vec2, clamp, fract, vec2 }
import ./picture/clouds { Outline }
import ./picture/heavens { moon_radius }
import ./picture/layout { altitude_of_y, surface_y }
import ./picture/scene { moon_point }
import ./picture/ship
import ./rules/sky { Bearing, CloudId, Sky, offset }

pub type Handle = moon | ship | cloud(CloudId)

// A place in the picture, and how wide the picture is.
pub data Spot { at: Vec2, width: F32 }

// `to_center` keeps a thing from jumping when it's picked up by its edge.
type Grip { handle: Handle, pressed_at: Vec2, to_center: Vec2, has_moved: Bool = false }

// A press that moves less than this is a tap.
const slack = 0.008

pub type Hand { pub readonly spot: Spot? = none, grip: Grip? = none }

pub fn Hand.new() -> Hand { Hand {} }

pub fn Hand.is_holding(self) -> Bool { @grip is not none }

// The center of a thing, and half of the size of the box that picks it up.
fn bounds(handle: Handle, above: Sky, width: F32) -> (Vec2, Vec2) {
  match handle {
    :moon => (moon_point(above, width), vec2(moon_radius, moon_radius) * 1.3)
    :ship => (vec2(above.ship_x * width, surface_y), vec2(1.1, 0.63) * ship.half_length)
    :cloud(id) => {
      outline = Outline.of(above.clouds[id], id, width)
      (outline.center, outline.half_size.max(vec2(0.03, 0.03)))
    }
  }
}

// The ship is in front. The moon comes next, so that it can be pulled out from behind a cloud.
pub fn Spot.handle(self, above: Sky) -> Handle? {
  var handles: List<Handle> = [:ship, :moon]
  for id in reverse 0..above.cloud_count { handles.push(:cloud(id)) }
  handles.first_where(handle => {
    (center, half_size) = bounds(handle, above, @width)
    across = offset(center.x / @width, @at.x / @width) * @width
    across.abs() < half_size.x and (@at.y - center.y).abs() < half_size.y
  })
}

pub fn Hand.press(edit self, spot: Spot, above: Sky) {
  @spot = spot
  @grip = spot.handle(above).map(handle => Grip {
    handle,
    pressed_at: spot.at,
    to_center: bounds(handle, above, spot.width).0 - spot.at,
  })
}

pub fn Hand.move_to(edit self, spot: Spot) {
  @spot = spot
  if edit @grip is some(grip) and (spot.at - grip.pressed_at).length() > slack {
    grip.has_moved = true
  }
}

// A tap on the ship switches its lamp.
pub fn Hand.release(edit self, edit above: Sky) {
  @carry(edit above)
  grip = @grip.take() else return
  if grip.handle == :ship and not grip.has_moved { above.is_lamp_lit = not above.is_lamp_lit }
}

// Lets go without moving or switching anything.
pub fn Hand.drop_grip(edit self) { @grip = none }

// Keeps what's held at the pointer, even against the wind.
pub fn Hand.carry(self, edit above: Sky) {
  (some(grip), some(spot)) = (@grip, @spot) else return
  if not grip.has_moved { return }

  center = spot.at + grip.to_center
  (x, altitude) = (center.x / spot.width, altitude_of_y(center.y))
  match grip.handle {
    :moon => above.move_moon(Bearing { x, altitude })
    :ship => above.ship_x = fract(x)
    :cloud(id) => {
      above.clouds[id].x = fract(x)
      above.clouds[id].altitude = clamp(altitude, 0.35, 0.95)
    }
  }
}
