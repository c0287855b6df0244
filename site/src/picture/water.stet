// The water and its algae, which are colored by the same light that the animals hide from.
import gpu
import graphics { Grid, RenderPass }
import shading { Rgb, Vec2, exp, mix, noise, rgb, saturate, sin, smoothstep, vec2 }
import ../rules/algae { Algae }
import ../rules/units { Lighting, column_count, sunlight }
import ./layout { depth_of_y, floor_y, surface_y }
import ./scene { Scene, billow }

pub type Water { surface_light: Grid<F32>, richness: Grid<F32> }

pub fn Water.new() -> Water {
  Water {
    surface_light: Grid.filled(column_count, 1, F32(0)),
    richness: Grid.filled(column_count, algae.row_count, F32(0)),
  }
}

pub fn Water.relight(edit self, lighting: Lighting) {
  @surface_light.cells = gpu.Buffer.of(lighting.map(level => F32(level)))
}

pub fn Water.restock(edit self, food: Algae) {
  @richness.cells = gpu.Buffer.of(food.cells.map(stock => F32(stock) / algae.richest))
}

// The light on the rules' scale.
pub fn Water.light_at(self, at: Vec2, now: Scene) -> F32 {
  @surface_light.sample(vec2(at.x / now.width, 0.5), mix) - depth_of_y(at.y)
}

pub fn Water.draw(self, edit pass: RenderPass, now: Scene) {
  pass.draw_quads(
    now.strip(surface_y - 0.01, floor_y + 0.03),
    :alpha,
    quad => quad,
    (pixel, _) => {
      at = pixel.position_2d()
      @color_at(at, now).with_alpha(now.coverage(now.wave_y(at.x) - at.y))
    },
  )
}

pub fn Water.color_at(self, at: Vec2, now: Scene) -> Rgb {
  light = @light_at(at, now) + shafts(at, now)
  below = max(at.y - now.wave_y(at.x), 0)
  sunset =
    rgb(0.5, 0.16, 0.08) * (now.twilight * exp(below * -30 - (at.x - now.sun_at.x).abs() * 2.5))
  sheen = exp(below * -260) * (0.6 + 2.4 * noise(vec2(at.x * 70 - now.time, now.time)).powi(2))
  blue = color_of_light(light)
  (blue + sunset).mix(green_of_light(light), @algae_at(at, now)) + (blue + sunset + 0.02) * sheen
}

// The eye adjusts to the dark, so the picture's brightness falls far more slowly than the light
// does.
pub fn color_of_light(light: F32) -> Rgb {
  dimming = min(light - sunlight, 300)
  rgb(0.09 * exp(dimming / 420), 0.62 * exp(dimming / 800), 0.8 * exp(dimming / 1250))
    + rgb(0.0014, 0.002, 0.006)
}

fn green_of_light(light: F32) -> Rgb {
  rgb(0.09, 0.9, 0.33) * (0.045 + exp(min(light - sunlight, 0) / 1150))
}

// How much the waves focus or spread the light here, in beams that fan out from the sun or the
// moon.
fn shafts(at: Vec2, now: Scene) -> F32 {
  by_sun = saturate(now.daylight + now.twilight)
  beams =
    mix(fan(at, now.moon_at.x, now.time) * now.moonlight, fan(at, now.sun_at.x, now.time), by_sun)
  beams * 900 * exp((surface_y - at.y) * 3.5)
}

fn fan(at: Vec2, source_x: F32, time: F32) -> F32 {
  slant = (at.x - source_x) / (at.y + 2.2) + source_x * 0.4
  noise(vec2(slant * 55, time * 0.35)) * noise(vec2(slant * 150, time * 0.6 + 7)) - 0.25
}

// How much of the water's color is the algae's, which hang in wisps.
fn Water.algae_at(self, at: Vec2, now: Scene) -> F32 {
  down = depth_of_y(at.y + sin(at.x * 9 + now.time * 0.4) * 0.005) / algae.deepest
  if down > 1.1 { return 0 }
  richness = @richness.sample(vec2(at.x / now.width, down), mix) * smoothstep(1.1, 0.85, down)
  curl = noise(at * 14 + vec2(0, now.time * 0.1)) * 2
  wisps = billow(vec2(at.x * 11 - now.time * 0.1, at.y * 60 + curl))
  saturate(richness * richness * (0.15 + wisps * wisps * 1.7))
}
