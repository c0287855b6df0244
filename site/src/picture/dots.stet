// Soft dots of light, by the ten thousand. Each is one triangle of a single long mesh, which a GPU
// draws much faster than it does as many quads.
import graphics { RenderPass }
import shading { Rgb, Vec2, smoothstep, vec2 }
import ./scene { Scene }

pub data Dot { at: Vec2, radii: Vec2, color: Rgb }

// A triangle that just holds a circle of radius 1.
table corner(number: Int) -> Vec2 {
  0    => vec2(0, -2)
  1    => vec2(-1.74, 1)
  else => vec2(1.74, 1)
}

pub inline fn draw(edit pass: RenderPass, count: Size, now: Scene, dot_of: pure fn(Size) -> Dot) {
  camera = pass.camera
  pass.draw(
    :triangles,
    count * 3,
    1,
    :add,
    (vertex, _) => {
      dot = dot_of(vertex / 3).fitted_to(now)
      outward = corner(vertex % 3)
      (camera.project(dot.at + outward * dot.radii), (outward, dot.color))
    },
    (_, (outward, color), _) => color.with_alpha(smoothstep(1, 0.2, outward.length())),
  )
}

// A crowd of dots is as bright in any window. One that's too small to hit a pixel is made larger
// and fainter, and so are they all where a narrow window packs them together.
fn Dot.fitted_to(self, now: Scene) -> Dot {
  radii = @radii.max(vec2(now.pixel, now.pixel) * 1.1)
  fading = @radii.x * @radii.y / (radii.x * radii.y) * min(now.width, 1.6)
  Dot { at: @at, radii, color: @color * fading }
}
