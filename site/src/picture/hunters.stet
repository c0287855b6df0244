// Schools of mackerel, which patrol the lit water to show what the grazers are hiding from. They're
// only scenery, so they eat nothing and hold no carbon.
import gpu
import graphics { RenderPass }
import shading { Quad, Rgba, Vec2, cos, mix, modulo, random, rgb, sin, smoothstep, vec2 }
import ./layout { surface_y }
import ./scene { Scene }
import ./water { Water, color_of_light }

const school_count = 3
const school_size = 17

pub data Fish { at: Vec2, heading: Vec2, half_length: F32, beat: F32 }

pub fn Fish.new(number: Int, now: Scene) -> Fish {
  school = F32(number % school_count)
  way: F32 = if school == 1 { -1 } else { 1 }
  swum = now.time * (0.045 + school * 0.008)
    + random(number) * 0.2
    + sin(now.time * 0.7 + F32(number)) * 0.008

  // They range deeper as the day gets brighter.
  range = mix(0.035, 0.19, now.daylight)
  route = 0.3 + school * 0.22 + sin(swum * 7 + school * 2) * 0.14
  slope = cos(swum * 7 + school * 2) * range
  Fish {
    at: vec2(
      modulo(swum * way + school * 0.37 + 0.12, now.width + 0.1) - 0.05,
      surface_y + 0.012 + route * range + (random(number + 100) - 0.5) * 0.03,
    ),
    heading: vec2(way, slope).normalize_or_zero(),
    half_length: 0.009 + random(number + 200) * 0.005,
    beat: now.time * 9 + F32(number) * 2,
  }
}

pub fn draw(edit pass: RenderPass, water: Water, now: Scene) {
  pass.draw_quads(
    gpu.Buffer.of(List.filled_by(school_count * school_size, number => Fish(number, now))),
    :alpha,
    fish => Quad {
      center: fish.at,
      across: fish.heading * fish.half_length,
      down: vec2(0, fish.half_length * 0.3),
    },
    (pixel, fish) => fish.color_at(pixel.uv * 2 - 1, water.light_at(fish.at, now), now),
  )
}

// A fish has a dark back and a silver belly, and vanishes where there's no light to hunt by.
fn Fish.color_at(self, at: Vec2, light: F32, now: Scene) -> Rgba {
  y = at.y + sin(@beat + at.x * 3) * (1 - at.x) * 0.1
  body = y.abs() - 0.68 * (1 - ((at.x - 0.13) / 0.85).powi(2))
  tail = max(y.abs() - (-0.58 - at.x) * 2, (-0.82 - at.x) * 4 - y.abs())
  silver = (color_of_light(light) + rgb(0.1, 0.1, 0.1)) * mix(0.06, 2.6, smoothstep(-0.15, 0.5, y))
  silver.with_alpha(
    now.coverage(min(body, tail) * @half_length * 0.3) * smoothstep(1900, 3000, light)
  )
}
