// A magnifying glass that follows the tagged animal, and shows it among its neighbors.
import gpu
import graphics { RenderPass }
import shading { Quad, Rgba, Vec2, mix, rgb, sin, smoothstep, vec2, white }
import ../rules/grazer { Position }
import ../rules/ocean { Ocean }
import ../rules/units { meter, slice_width }
import ./anatomy
import ./scene { Scene }
import ./shapes { line }
import ./swarm { Speck, color_of, meal_color, point_of }
import ./water { Water }

const zoom = 7

// Only one animal in this many is near enough to the plane of focus to be seen.
const thinning = 28

const brass = rgb(0.9, 0.78, 0.55)

// How far the rim stands out past the glass.
const rim = 0.0006

// Where the lens is in the picture.
pub type Glass { center: Vec2, radius: F32 }

// It keeps to the water that the animals have left, so it sinks as they rise.
pub fn Glass.new(daylight: F32, picture_width: F32) -> Glass {
  radius = min(0.11, picture_width * 0.17)
  y = mix(0.665, 0.345, smoothstep(0, 0.4, daylight))
  Glass { center: vec2(picture_width - radius - 0.02, y), radius }
}

fn Glass.outside(self, at: Vec2) -> F32 { (at - @center).length() - @radius }

// The rim counts too.
pub fn Glass.covers(self, at: Vec2) -> Bool { @outside(at) <= rim }

// The glass shows the water around `focus`.
data Lens { glass: Glass, focus: Vec2 }

// `blur` is in the portrait's own units.
data Portrait { speck: Speck, at: Vec2, size: F32, blur: F32, strength: F32 }

pub fn draw(
  edit pass: RenderPass,
  index: Size,
  sea: Ocean,
  water: Water,
  part_minute: F32,
  now: Scene,
) {
  glass = Glass(now.daylight, now.width)
  lens = Lens { glass, focus: point_of(index, sea, part_minute, now) }
  pass.draw_quads(
    gpu.Buffer.of([Quad.stroke(lens.focus, glass.center, glass.radius * 1.1)]),
    :alpha,
    quad => quad,
    (pixel, _) => lens.color_at(pixel.position_2d(), water, now),
  )

  var portraits = lens.neighbors(index, sea, part_minute, now)
  speck = Speck.of(sea.grazers[index], index)
  portraits.push(Portrait {
    speck,
    at: glass.center,
    size: glass.radius * 0.68,
    blur: 0,
    strength: 1,
  })

  pass.draw_quads(
    gpu.Buffer.of(portraits),
    :premultiplied,
    portrait => Quad.rectangle(
      portrait.at,
      vec2(2, 2) * portrait.size,
      sin(now.time * 0.8 + portrait.speck.nearness * 70) * 0.4,
    ),
    (pixel, portrait) => portrait.color_at(pixel.uv * 2 - 1, now)
      * smoothstep(-0.002, -0.012, glass.outside(pixel.position_2d())),
  )
}

fn Lens.neighbors(self, tagged: Size, sea: Ocean, part_minute: F32, now: Scene) -> List<Portrait> {
  reach = (0.04 / now.width * slice_width).to_int_clamped(0, slice_width)
  var portraits = List<Portrait>()
  for index in 0..sea.grazers.size by thinning {
    if index == tagged or not is_near(sea.grazers[index].at, sea.grazers[tagged].at, reach) {
      continue
    }

    speck = Speck.of(sea.grazers[index], index)
    at = @glass.center + (point_of(index, sea, part_minute, now) - @focus) * zoom
    size = @glass.radius * (0.12 + speck.nearness * 0.16)
    if @glass.outside(at) > size { continue }
    portraits.push(Portrait {
      speck,
      at,
      size,
      blur: 0.05 * (1 - speck.nearness),
      strength: 0.12 + speck.nearness * 0.3,
    })
  }

  portraits
}

// A rough test, which saves working out where most of the animals are drawn.
fn is_near(a: Position, b: Position, reach: Int) -> Bool {
  (a.place - b.place).abs() < reach and (a.depth - b.depth).abs() < 50 * meter
}

// The magnified water inside a rim, from which a thread leads to a ring round the animal itself.
fn Lens.color_at(self, at: Vec2, water: Water, now: Scene) -> Rgba {
  outside = @glass.outside(at)
  if outside < 0 {
    seen = water.color_at(@focus + (at - @glass.center) / zoom, now)
      * (0.3 + 0.4 * smoothstep(0, -0.05, outside))
    return seen.mix(brass, now.coverage(-outside - 0.0012)).opaque()
  }

  past_ring = (at - @focus).length() - @glass.radius / zoom
  thread = max(line(at, @focus, @glass.center) - 0.0002, -past_ring)
  rims = now.coverage(min(outside - rim, past_ring.abs() - 0.001))
  (brass * 2).with_alpha(max(rims, now.coverage(thread) * 0.3))
}

// The animals are like glass, with bright edges and a gut that swells as it fills.
fn Portrait.color_at(self, at: Vec2, now: Scene) -> Rgba {
  parts = anatomy.parts_at(@speck.kind, at, now.time * 6 + @speck.nearness * 90)
  soft = now.pixel / @size + @blur
  (body, limbs) = (smoothstep(soft, -soft, parts.body), smoothstep(soft, -soft, parts.limbs))
  shell = body * (0.12 + smoothstep(-0.06, 0, parts.body) * 1.1 + parts.ribs * 0.35)
  meal =
    smoothstep(0.03, -0.03, parts.gut + (1 - @speck.fed) * 0.08) * smoothstep(0, 0.15, @speck.fed)
  light = color_of(@speck.kind) * max(shell * (1 - meal * 0.7), limbs * (1.3 - body))
    + meal_color * (meal * 1.8)
    + white * smoothstep(soft, -soft, parts.eye)
  light.with_alpha(body * 0.85) * @strength
}
