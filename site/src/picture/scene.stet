// What every shader needs to know about the moment that it's drawing.
import gpu
import shading { Quad, Vec2, noise, sin, smoothstep, vec2 }
import ../rules/sky { Bearing, Sky }
import ./layout { surface_y, y_of_altitude }

// `width` is the picture's and `pixel` is one pixel's. The last three run from 0.0 to 1.0.
pub data Scene {
  time: F32,
  width: F32,
  pixel: F32,
  sun_at: Vec2,
  moon_at: Vec2,
  daylight: F32,
  twilight: F32,
  moonlight: F32,
}

pub fn Scene.new(above: Sky, time: F32, width: F32, pixel: F32) -> Scene {
  (sun, moon) = (above.sun(), above.moon())
  Scene {
    time,
    width,
    pixel,
    sun_at: point_of(sun, width),
    moon_at: moon_point(above, width),
    daylight: daylight_from(sun),
    twilight: smoothstep(0.62, 0.05, (sun.altitude + 0.04).abs()),
    moonlight: above.fullness() * smoothstep(-0.15, 0.3, moon.altitude),
  }
}

pub fn daylight_from(sun: Bearing) -> F32 { smoothstep(-0.25, 0.55, sun.altitude) }

// A moon that has set waits on the horizon, so that it can still be picked up.
pub fn moon_point(above: Sky, width: F32) -> Vec2 {
  moon = above.moon()
  edge = if moon.x < 0.5 { 0.5 - sky.orbit_reach } else { 0.5 + sky.orbit_reach }
  point_of(if moon.altitude > 0 { moon } else { Bearing { x: edge, altitude: 0 } }, width)
}

fn point_of(bearing: Bearing, width: F32) -> Vec2 {
  vec2(bearing.x * width, y_of_altitude(bearing.altitude))
}

// A quad right across the picture, so that a shader only runs where it has something to draw.
pub fn Scene.strip(self, top: F32, bottom: F32) -> gpu.Buffer<Quad> {
  gpu.Buffer.of([Quad.rectangle(vec2(@width, top + bottom) / 2, vec2(@width, bottom - top), 0)])
}

// How much of a pixel a shape covers, given how far outside the shape the pixel is.
pub fn Scene.coverage(self, outside: F32) -> F32 {
  smoothstep(@pixel * 0.8, @pixel * -0.8, outside)
}

pub fn Scene.wave_y(self, x: F32) -> F32 {
  surface_y + sin(x * 31 - @time * 1.3) * 0.0016 + sin(x * 73 + @time * 1.9) * 0.0008
}

// Noise with finer noise on top of it, from 0.0 to 1.0.
pub fn billow(at: Vec2) -> F32 {
  noise(at) * 0.57
    + noise(at.rotate(vec2(1.7, 1.2))) * 0.29
    + noise(at.rotate(vec2(-1.9, 4.1))) * 0.14
}
