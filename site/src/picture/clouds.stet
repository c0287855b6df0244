// The clouds, each of which is a heap of puffs on a flat base.
import gpu
import graphics { RenderPass }
import shading { Quad, Rgba, Vec2, exp, fract, rgb, saturate, smoothstep, vec2 }
import ../rules/sky { Cloud, Sky }
import ./heavens
import ./layout { y_of_altitude }
import ./scene { Scene, billow }

// Where a cloud is in the picture. `seed` gives it a shape of its own.
pub data Outline { center: Vec2, half_size: Vec2, seed: F32 }

pub fn Outline.of(cloud: Cloud, number: Int, width: F32) -> Outline {
  reach = cloud.reach * width
  Outline {
    center: vec2(cloud.x * width, y_of_altitude(cloud.altitude)),
    half_size: vec2(reach, min(reach * 0.45, 0.052)),
    seed: F32(number) * 0.37 + 0.2,
  }
}

pub fn draw(edit pass: RenderPass, above: Sky, now: Scene) {
  // A cloud that's crossing the edge shows on both sides.
  var outlines = List<Outline>()
  for number, cloud in above.clouds[..above.cloud_count] {
    for lap in -1..=1 {
      outlines.push(Outline.of(Cloud { ..cloud, x: cloud.x + F32(lap) }, number, now.width))
    }
  }

  pass.draw_quads(
    gpu.Buffer.of(outlines),
    :alpha,
    cloud => Quad.rectangle(cloud.center, cloud.half_size * vec2(2.8, 3), 0),
    (pixel, cloud) => cloud.color_at(pixel.position_2d(), now),
  )
}

// How far inside the cloud a point is, in half heights.
fn Outline.thickness(self, at: Vec2, time: F32) -> F32 {
  local = (at - @center) / @half_size * vec2(2.4, 1)
  var inside: F32 = -9
  for puff in 0..9 {
    across = F32(puff) / 4 - 1
    radius = (1 - across * across * 0.58) * (0.55 + fract(@seed + F32(puff) * 0.618) * 0.5)
    middle = vec2(across * 1.85, 0.6 - radius * 0.65)
    inside = max(inside, radius - (local - middle).length())
  }

  fraying = billow(local * 3.2 + vec2(@seed * 40 + time * 0.12, time * 0.08)) - 0.5
  min(inside + fraying * 0.42, 0.62 - local.y + fraying * 0.2)
}

fn Outline.color_at(self, at: Vec2, now: Scene) -> Rgba {
  inside = @thickness(at, now.time)

  // A part faces the light if the cloud thins out in that direction.
  source = now.moon_at.mix(now.sun_at, saturate(now.daylight * 3 + now.twilight))
  toward = ((source - at).normalize_or_zero() + vec2(0, -0.9)) * (@half_size.y * 0.16)
  height = (@center.y - at.y) / @half_size.y
  facing = saturate(0.42 + (inside - @thickness(at + toward, now.time)) * 1.3 + height * 0.25)

  silver = exp((at - now.moon_at).length() * -14 - max(inside, 0) * 6) * 9
  light = rgb(2.2, 2.1, 1.9) * now.daylight.powi(3)
    + rgb(1.5, 0.5, 0.25) * now.twilight
    + rgb(0.1, 0.13, 0.2) * (0.25 + now.moonlight * (1 + silver))
  shadow = heavens.air(vec2(at.x, 0.1), now) * rgb(0.7, 0.55, 0.5)
  (shadow + light * (0.03 + facing * facing)).with_alpha(smoothstep(0, 0.1, inside) * 0.97)
}
