// The sinking pellets, which oceanographers call marine snow.
import gpu
import graphics { RenderPass }
import shading { fract, rgb, sin, vec2 }
import ../rules/pellets { Pellet, Pellets, heaviest }
import ../rules/units { slice_width }
import ./dots { Dot }
import ./layout { y_of_depth }
import ./scene { Scene }

// `x` and `weight` run from 0.0 to 1.0.
data Flake { x: F32, depth: F32, speed: F32, weight: F32 }

fn Flake.of(pellet: Pellet) -> Flake {
  Flake {
    x: F32(pellet.place) / slice_width,
    depth: F32(pellet.depth),
    speed: F32(pellet.speed()),
    weight: F32(pellet.carbon) / heaviest,
  }
}

pub type Snow { flakes: gpu.Buffer<Flake> }

pub fn Snow.new(falling: Pellets) -> Snow {
  Snow { flakes: gpu.Buffer.of(falling.sinking.map(Flake.of)) }
}

pub fn Snow.draw(self, edit pass: RenderPass, part_minute: F32, now: Scene) {
  dots.draw(edit pass, @flakes, now, flake => {
    y = y_of_depth(flake.depth + flake.speed * part_minute)
    nearness = fract(flake.x * 4871)
    flutter = sin(y * 50 + nearness * 90) * 0.002
    Dot {
      at: vec2(flake.x * now.width + flutter, y),
      radii: vec2(0.0007, 0.001 + flake.weight * nearness.powi(3) * 0.002),
      color: rgb(0.5, 0.25, 0.07) * (flake.weight * (0.3 + nearness.powi(8) * 1.3)),
    }
  })
}
