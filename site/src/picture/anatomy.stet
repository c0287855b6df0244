// What each kind of animal looks like from close up. Here a point runs from -1.0 to 1.0 each way,
// and `beat` is the angle that the limbs have reached in their cycle.
import math { tau }
import shading { Vec2, direction, fract, sin, smoothstep, vec2 }
import ../rules/grazer { Kind }
import ./shapes { line, oval }

// How far a point is outside each part. `ribs` is the pattern on the shell, from 0.0 to 1.0.
pub data Parts { body: F32, limbs: F32, gut: F32, eye: F32, ribs: F32 }

pub fn parts_at(kind: Kind, at: Vec2, beat: F32) -> Parts {
  match kind {
    :copepod => copepod(at, beat)
    :sea_butterfly => sea_butterfly(at, beat)
    :krill => krill(at, beat)
  }
}

fn stripes(along: F32) -> F32 { smoothstep(0.25, 0, (fract(along) - 0.5).abs()) }

// It's seen from behind, with its long, bristled antennae spread and its forked tail below.
fn copepod(at: Vec2, beat: F32) -> Parts {
  side = vec2(at.x.abs(), at.y)
  under_antenna = at.y + 0.48 + side.x * 0.3 - side.x * side.x * (0.6 + 0.25 * sin(beat))
  antennae = max(under_antenna.abs() - 0.022 * (1.1 - side.x), side.x - 0.92)
  bristles = max(
    (fract(side.x * 9) - 0.5).abs() / 9,
    max((under_antenna - 0.04).abs() - 0.04, (side.x - 0.58).abs() - 0.33),
  )
  tail = min(
    line(side, vec2(0, 0.25), vec2(0, 0.55)) - 0.035,
    line(side, vec2(0, 0.55), vec2(0.14, 0.88)) - 0.006,
  )
  Parts {
    body: oval(at, vec2(0, -0.15), vec2(0.2 - at.y * 0.07, 0.43)),
    limbs: min(min(antennae, bristles), min(tail, line(side, vec2(0, 0.55), vec2(0.05, 0.92)))),
    gut: oval(at, vec2(0, -0.12), vec2(0.11, 0.28)),
    eye: (at - vec2(0, -0.49)).length() - 0.03,
    ribs: stripes((at.y + at.x * at.x) * 8) * smoothstep(-0.3, -0.2, at.y),
  }
}

// It's a snail that flies through the water on two wings, with its coiled shell hanging below.
fn sea_butterfly(at: Vec2, beat: F32) -> Parts {
  on_wing = vec2(at.x.abs(), at.y + 0.08).rotate(direction(0.6 + 0.45 * sin(beat)))
  wings = oval(on_wing, vec2(0.42, 0), vec2(0.42, 0.1 + max(on_wing.x, 0) * 0.2))
  on_shell = at - vec2(0.03, 0.26)
  shell = on_shell.length() - 0.33
  coil = stripes(on_shell.length() * 7 + on_shell.y.atan2(on_shell.x) / tau)
  Parts {
    body: min(wings, shell),
    limbs: line(on_wing, vec2(0, 0), vec2(0.5, 0)),
    gut: on_shell.length() - 0.19,
    eye: 1,
    ribs: if shell < 0 { coil * 1.5 } else { 0 },
  }
}

// It's seen from the side, with an arched back, a fan of a tail and a row of paddling legs.
fn krill(at: Vec2, beat: F32) -> Parts {
  arched = vec2(at.x, at.y - (at.x + 0.1).powi(2) * 0.32)
  paddling = arched.x + arched.y * (0.25 + 0.3 * sin(beat * 1.5 + at.x * 7))
  legs = max(
    (fract(paddling * 10) - 0.5).abs() / 10 - 0.003,
    oval(arched, vec2(-0.05, 0.17), vec2(0.52, 0.17)),
  )
  feelers = min(
    line(at, vec2(-0.55, 0), vec2(-0.95, -0.3)),
    line(at, vec2(-0.55, 0.02), vec2(-0.97, -0.08)),
  )
  fan = oval(
    vec2(arched.x - 0.68, arched.y.abs()).rotate(direction(-0.45)),
    vec2(0.11, 0),
    vec2(0.14, 0.04),
  )
  Parts {
    body: min(oval(arched, vec2(0.05, 0), vec2(0.68, 0.135 - at.x * 0.07)), fan),
    limbs: min(legs, feelers - 0.003),
    gut: oval(arched, vec2(-0.18, 0), vec2(0.3, 0.09)),
    eye: (at - vec2(-0.55, -0.01)).length() - 0.055,
    ribs: stripes(arched.x * 8) * smoothstep(-0.1, 0, at.x),
  }
}
