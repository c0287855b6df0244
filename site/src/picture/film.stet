// The last steps of a frame, which make bright things glow and fit the light to a screen.
import graphics { Frame, Texture }
import shading { Rgb, Vec2, black, exp, random, transparent, vec2 }

const glow_height = 160

pub fn develop(take frame: Frame, light: Texture) {
  width = (frame.width * glow_height / frame.height).clamp(1, 1024)
  across = blur(edit frame, light, width, vec2(1 / F32(width), 0))
  glow = blur(edit frame, across, width, vec2(0, 1.0 / glow_height))
  frame.render_to_screen(black, (edit pass) => pass.fill(pixel => {
    color = pixel.sample(light, pixel.uv).rgb()
    halo = pixel.sample(glow, pixel.uv).rgb()

    // A little grain keeps the dark water from breaking into steps.
    grain = 0.975 + random(pixel.row() * 16_384 + pixel.column()) * 0.05
    ((color + halo * halo.min(shading.white) * 0.35 + halo * 0.08) * grain).map(
      amount => 1 - exp(amount * -1.25)
    )
  }))
}

fn blur(edit frame: Frame, source: Texture, width: graphics.Extent, step: Vec2) -> Texture {
  frame.render_to_texture(width, glow_height, transparent, (edit pass) => pass.fill(pixel => {
    var sum = black
    for tap in 0..13 {
      away = F32(tap) - 6
      sum += pixel.sample(source, pixel.uv + step * (away * 0.8)).rgb() * ((7 - away.abs()) / 49)
    }

    sum
  }))
}
