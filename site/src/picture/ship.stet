// The research ship, and the lamp that hangs over its side.
import gpu
import graphics { RenderPass }
import shading { Quad, Rgba, Vec2, direction, exp, fract, noise, rgb, smoothstep, vec2 }
import ../rules/sky { Sky }
import ./layout { surface_y }
import ./scene { Scene }
import ./shapes { box, line }

// The ship's own units are half of its length, and start from the middle of its waterline.
pub const half_length: F32 = 0.058
const lamp_at = vec2(0, -0.13)
const lamp_color = rgb(1, 0.66, 0.26)

pub fn draw(edit pass: RenderPass, above: Sky, now: Scene) {
  pass.draw_quads(
    places(above, now),
    :alpha,
    at => Quad.square(at, half_length * 1.3),
    (pixel, at) => {
      slope = (now.wave_y(at.x + 0.04) - now.wave_y(at.x - 0.04)) / 0.08
      color_at((pixel.position_2d() - at).rotate(direction(-slope)) / half_length, now)
    },
  )
}

pub fn draw_lamplight(edit pass: RenderPass, above: Sky, now: Scene) {
  if not above.is_lamp_lit { return }
  pass.draw_quads(
    places(above, now),
    :add,
    at => Quad.square(at + vec2(0, 0.12), 0.25),
    (pixel, at) => lamp_color.with_alpha(
      lamplight(pixel.position_2d() - at - lamp_at * half_length, now)
    ),
  )
}

// The ship shows on both sides while it's crossing the edge.
fn places(above: Sky, now: Scene) -> gpu.Buffer<Vec2> {
  gpu.Buffer.of(
    List.filled_by(3, lap => vec2((above.ship_x + F32(lap) - 1) * now.width, surface_y))
  )
}

fn lamplight(from_lamp: Vec2, now: Scene) -> F32 {
  away = from_lamp.length()
  slant = from_lamp.x / (max(from_lamp.y, 0) + 0.012) / min(now.width, 1.6)
  rays = 0.55 + 0.7 * noise(vec2(slant * 16, now.time * 0.9))
  cone = smoothstep(0.6, 0.05, slant.abs()) * smoothstep(0, 0.012, from_lamp.y) * rays
  beam = cone * exp(away * -17) * 1.7 + exp(away * -70) * 0.9
  beam * smoothstep(0.25, 0.15, away) * (1 - now.daylight * 0.85)
    + smoothstep(0.004, 0.002, away) * 12
}

fn color_at(at: Vec2, now: Scene) -> Rgba {
  hull_paint = rgb(0.6, 0.06, 0.04).mix(rgb(0.02, 0.07, 0.12), smoothstep(-0.02, 0.02, at.y))
  paint = rgb(0.9, 0.5, 0.08)
    .mix(rgb(1.1, 1.1, 1.05), coverage(cabin(at), now))
    .mix(hull_paint, coverage(hull(at), now))
  ambient = rgb(0.17, 0.19, 0.27) + rgb(0.4, 0.17, 0.1) * now.twilight + now.daylight.powi(2) * 1.2
  glass = (lamp_color * 1.6).mix(rgb(0.02, 0.06, 0.12), smoothstep(0.5, 0.9, now.daylight))
  outside = min(min(hull(at), cabin(at)), min(funnel(at), rigging(at)))
  (paint * ambient).mix(glass, coverage(windows(at), now)).with_alpha(coverage(outside, now))
}

fn coverage(outside: F32, now: Scene) -> F32 { now.coverage(outside * half_length) }

// ## How far a point is outside each part

fn hull(at: Vec2) -> F32 {
  deck_y = -0.17 - smoothstep(-0.1, -1.1, at.x) * 0.15
  (bow, stern) = (-at.x - 0.8 + at.y * 0.8, at.x - 0.93 + at.y * 0.3)
  max(max(deck_y - at.y, at.y - 0.12), max(bow, stern))
}

fn cabin(at: Vec2) -> F32 {
  min(box(at, vec2(-0.2, -0.28), vec2(0.4, 0.12)), box(at, vec2(-0.32, -0.47), vec2(0.2, 0.09)))
}

fn funnel(at: Vec2) -> F32 { box(at, vec2(0.05 - at.y * 0.1, -0.5), vec2(0.06, 0.12)) }

fn windows(at: Vec2) -> F32 {
  lower_row = box(at, vec2(-0.2, -0.32), vec2(0.34, 0.022))
  upper_row = box(at, vec2(-0.33, -0.49), vec2(0.17, 0.03))
  max(min(lower_row, upper_row), ((fract(at.x * 9) - 0.5).abs() - 0.3) / 9)
}

// The mast, and the frame at the stern that lowers the nets.
fn rigging(at: Vec2) -> F32 {
  mast = min(
    line(at, vec2(-0.3, -0.5), vec2(-0.28, -0.95)),
    line(at, vec2(-0.4, -0.76), vec2(-0.17, -0.76)),
  )
  frame = min(
    line(at, vec2(0.75, -0.15), vec2(0.98, -0.58)),
    line(at, vec2(0.45, -0.15), vec2(0.9, -0.44)),
  )
  min(min(mast, frame) - 0.016, line(at, vec2(0.98, -0.58), vec2(0.98, -0.3)) - 0.006)
}
