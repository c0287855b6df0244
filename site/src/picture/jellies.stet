// Jellyfish, which light up in the deep once the grazers have left it. Each is a frame of glowing
// beads. They're only scenery.
import gpu
import graphics { RenderPass }
import math { tau }
import shading { Vec2, cos, direction, fract, modulo, rgb, sin, smoothstep, vec2 }
import ./dots { Dot }
import ./scene { Scene }

const jelly_count = 7
const strand_count = 14
const beads_per_strand = 110

// A strand runs down the bell for this share of its length, and then trails as a tentacle.
const bell_share = 0.3

// `angle` is the strand's, round the bell. `along` runs down the strand from 0.0 to 1.0.
data Bead { jelly: F32, angle: F32, along: F32 }

pub type Jellies { beads: gpu.Buffer<Bead> }

pub fn Jellies.new() -> Jellies {
  beads = List.filled_by(jelly_count * strand_count * beads_per_strand, k => Bead {
    jelly: F32(k / (beads_per_strand * strand_count)),
    angle: F32(k / beads_per_strand % strand_count) / strand_count * tau,
    along: F32(k % beads_per_strand) / beads_per_strand,
  })

  Jellies { beads: gpu.Buffer.of(beads) }
}

pub fn Jellies.draw(self, edit pass: RenderPass, now: Scene) {
  dots.draw(edit pass, @beads.size, now, k => @beads.items()[k].dot(now))
}

fn Bead.dot(self, now: Scene) -> Dot {
  nearness = fract(@jelly * 0.618 + 0.3)
  pulse = now.time * (2.2 - nearness) + @jelly * 2
  drifted = @jelly / jelly_count * (now.width + 0.2) + (pulse + cos(pulse) * 0.7) * 0.003
  center =
    vec2(modulo(drifted, now.width + 0.2) - 0.06, 0.6 + sin(@jelly * 2.4 + now.time * 0.03) * 0.09)
  tilt = direction(0.45 + sin(now.time * 0.15 + @jelly) * 0.25)

  // A wave of light runs down each strand, and the bell's rim is always lit.
  wave = (sin(@along * 14 - pulse * 1.5 + @angle * 2) * 0.5 + 0.5).powi(10)
  rim = smoothstep(0.014, 0, (@along - bell_share).abs())
  glow =
    (0.22 + wave * 0.8 + rim * 3) * smoothstep(1.05, 0.25, @along) * smoothstep(-0.03, 0.15, @along)
  color = rgb(0.1, 0.25, 1).mix(rgb(0.1, 0.9, 0.7), max(wave * 0.6, rim))
  Dot {
    at: center + @offset(pulse, now.time).rotate(tilt) * (0.009 + nearness * 0.017),
    radii: vec2(0.0013, 0.0013) * (1 + rim * 0.5),
    color: color * (glow * (0.2 + nearness * 0.8) * smoothstep(0.6, 0, now.daylight)),
  }
}

// Where the bead is, in bell radii from the middle of the bell.
fn Bead.offset(self, pulse: F32, time: F32) -> Vec2 {
  over_bell = min(@along / bell_share, 1) * 1.7
  trailing = max(@along - bell_share, 0) * 6
  squeeze = 1 + sin(pulse - over_bell - trailing * 1.6) * 0.16
  radius = sin(over_bell) * squeeze / (1 + trailing * 0.25)
  sway = sin(trailing * 1.9 - time * 1.1 + @angle * 3) * trailing * 0.08
  round = direction(@angle + time * 0.12) * radius
  vec2(round.x + sway, trailing - cos(over_bell) * 0.85 + round.y * 0.22)
}
