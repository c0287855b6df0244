// The sky, with its stars, its sun and its moon.
import graphics { RenderPass }
import math { tau }
import shading { Rgb, Vec2, cos, exp, floor, fract, random, rgb, saturate, sin, smoothstep, vec2 }
import ../rules/sky { Sky }
import ./layout { surface_y }
import ./scene { Scene, billow }

pub const moon_radius: F32 = 0.027
const sun_radius: F32 = 0.02

pub fn draw(edit pass: RenderPass, above: Sky, now: Scene) {
  phase = above.phase
  has_set = smoothstep(0, -0.15, above.moon().altitude)
  pass.draw_quads(
    now.strip(0, surface_y + 0.01),
    :replace,
    quad => quad,
    (pixel, _) => {
      at = pixel.position_2d()
      on_moon = now.coverage((at - now.moon_at).length() - moon_radius)
      beyond = stars(at, now).mix(moon(at, phase, now), on_moon * (1 - has_set))
      (air(at, now) + beyond + sun(at, now) + moon_handle(at, now) * has_set).opaque()
    },
  )
}

pub fn air(at: Vec2, now: Scene) -> Rgb {
  low = saturate(at.y / surface_y).powi(2)
  night = rgb(0.002, 0.004, 0.016).mix(rgb(0.012, 0.022, 0.06), low) * (1 + now.moonlight)
  noon = rgb(0.12, 0.42, 1.1).mix(rgb(0.75, 1.05, 1.3), low)
  sunward = exp((at.x - now.sun_at.x).abs() / now.width * -1.8)
  afterglow = rgb(0.1, 0.03, 0.12).mix(rgb(0.5, 0.12, 0.14).mix(rgb(2, 0.6, 0.1), sunward), low)
  halo = rgb(0.1, 0.15, 0.26) * (now.moonlight * exp((at - now.moon_at).length() * -22))
  night.mix(noon, now.daylight.powi(2))
    + afterglow * (now.twilight * (0.35 + 0.65 * sunward))
    + halo
}

fn sun(at: Vec2, now: Scene) -> Rgb {
  away = (at - now.sun_at).length()
  glare = now.coverage(away - sun_radius) * 6 + exp(away * -28) * 1.6 * now.daylight
  rgb(1, 0.9, 0.6).mix(rgb(1, 0.42, 0.1), now.twilight) * glare
}

// Each square of a grid has one star, and most of them are very faint.
fn stars(at: Vec2, now: Scene) -> Rgb {
  turned = at - vec2(now.time * 0.004, 0)
  square = (turned * 70).map(floor)
  luck = random((square.x * 131 + square.y).to_int_clamped(-1_000_000_000, 1_000_000_000))
  star_at = (square + vec2(fract(luck * 91), fract(luck * 577)) * 0.7 + 0.15) / 70
  twinkle = 0.8 + 0.2 * sin(now.time * 3 + luck * 400)
  shine = smoothstep(max(0.0013, now.pixel), 0, (turned - star_at).length()) * luck.powi(9)
    * twinkle * 2.5
  milky_way = billow(turned * 22).powi(3) * saturate(sin(turned.x * 4 + at.y * 9)).powi(6) * 0.09
  rgb(0.8, 0.85, 1.2) * ((shine + milky_way * (1 - now.moonlight)) * saturate(1 - now.daylight * 5))
}

// The moon is a ball that's lit from the side where the sun is.
fn moon(at: Vec2, phase: F32, now: Scene) -> Rgb {
  face = (at - now.moon_at) / moon_radius
  bulge = saturate(1 - face.length_squared()).sqrt()
  lit = smoothstep(-0.04, 0.16, face.x * sin(phase * tau) - bulge * cos(phase * tau))
  seas = smoothstep(0.6, 0.25, billow(face * 2.1 + 4.2))
  rgb(1.9, 1.7, 1.05) * (lit * (1 - seas * 0.62)) + rgb(0.012, 0.016, 0.03)
}

// A dashed ring stands in for a moon that has set.
fn moon_handle(at: Vec2, now: Scene) -> F32 {
  from_moon = at - now.moon_at
  ring = now.coverage((from_moon.length() - moon_radius).abs() - 0.0006)
  if ring == 0 { return 0 }
  ring * smoothstep(-0.2, 0.2, sin(from_moon.y.atan2(from_moon.x) * 16)) * (0.25 + now.daylight * 2)
}
