// The sinking pellets, which oceanographers call marine snow.
import gpu
import graphics { RenderPass }
import shading { fract, rgb, sin, vec2 }
import ../rules/pellets { Pellet, Pellets, heaviest }
import ../rules/units { slice_width }
import ./dots { Dot }
import ./layout { y_of_depth }
import ./scene { Scene }

// Every pellet is sent to the GPU at every step, which is much quicker if each is one word.
fn pack(pellet: Pellet) -> u32 {
  claim unpack(result) == pellet

  (u32(pellet.place) << 16) | (u32(pellet.depth) << 3) | u32(pellet.carbon - 1)
}

fn unpack(word: u32) -> Pellet {
  Pellet {
    place: Int((word >> 16) & 0x7fff),
    depth: Int((word >> 3) & 0x1fff),
    carbon: Int(word & 7) + 1,
  }
}

pub type Snow { words: gpu.Buffer<u32> }

pub fn Snow.new(falling: Pellets) -> Snow {
  Snow { words: gpu.Buffer.of(falling.sinking.map(pack)) }
}

pub fn Snow.draw(self, edit pass: RenderPass, part_minute: F32, now: Scene) {
  dots.draw(edit pass, @words.size, now, k => flake(unpack(@words.items()[k]), part_minute, now))
}

fn flake(pellet: Pellet, part_minute: F32, now: Scene) -> Dot {
  x = F32(pellet.place) / slice_width
  y = y_of_depth(F32(pellet.depth) + F32(pellet.speed()) * part_minute)
  (weight, nearness) = (F32(pellet.carbon) / heaviest, fract(x * 4871))
  flutter = sin(y * 50 + nearness * 90) * 0.002
  Dot {
    at: vec2(x * now.width + flutter, y),
    radii: vec2(0.0007, 0.001 + weight * nearness.powi(3) * 0.002),
    color: rgb(0.5, 0.25, 0.07) * (weight * (0.3 + nearness.powi(8) * 1.3)),
  }
}
