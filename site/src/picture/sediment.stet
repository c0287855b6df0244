// The seabed, cut open to show its bands.
import gpu
import graphics { Grid, RenderPass }
import shading { Rgb, Vec2, black, exp, noise, rgb, smoothstep, vec2 }
import ../rules/ocean { Ocean }
import ../rules/units { column_count }
import ./layout { floor_y, ground_y }
import ./scene { Scene, billow }
import ./strata { Stratum, color_of_night }

const nothing = Stratum { height: 0, light: 0 }

// `buried` was made when the seabed had `band_count` bands.
pub type Sediment { fresh: Grid<Stratum>, buried: Grid<Stratum>, band_count: Size = 0 }

pub fn Sediment.new() -> Sediment {
  Sediment {
    fresh: Grid.filled(column_count, 1, nothing),
    buried: Grid.filled(column_count, 1, nothing),
  }
}

pub fn Sediment.catch_up(edit self, sea: Ocean) {
  lighting = sea.night_light.average()
  @fresh.cells = gpu.Buffer.of(List.filled_by(column_count, column => Stratum {
    height: strata.height_of(sea.seabed.fresh, column),
    light: F32(lighting[column]),
  }))

  if @band_count == sea.seabed.bands.size { return }
  cells = strata.buried(sea.seabed)
  @buried = Grid.filled(column_count, cells.size / column_count, nothing)
  @buried.cells = gpu.Buffer.of(cells)
  @band_count = sea.seabed.bands.size
}

pub fn Sediment.draw(self, edit pass: RenderPass, now: Scene) {
  pass.draw_quads(
    now.strip(floor_y - 0.02, 1),
    :alpha,
    quad => quad,
    (pixel, _) => {
      at = pixel.position_2d()
      x = at.x / now.width
      below = at.y - ground_y(x) + (billow(at * vec2(45, 25)) - 0.5) * 0.004
      rim = rgb(0.25, 0.18, 0.1) * exp(max(below, 0) * -700)
      (@bands_at(x, below, now) * grit(vec2(at.x, below)) + rim).with_alpha(now.coverage(-below))
    },
  )
}

fn blend(a: Stratum, b: Stratum, share: F32) -> Stratum { a + (b - a) * share }

// Goes down through the bands, and adds each one's color by how much of the pixel it covers.
fn Sediment.bands_at(self, x: F32, below: F32, now: Scene) -> Rgb {
  var color = black, bottom: F32 = 0, covered: F32 = 0
  var stratum = @fresh.sample(vec2(x, 0.5), blend)
  for row in 0..=@buried.height {
    bottom += stratum.height
    covering = now.coverage(below - bottom)

    // Each band darkens toward its base, so that two dark nights in a row can be told apart.
    parting = 0.4 + 0.6 * smoothstep(0, min(stratum.height * 0.5, 0.004) + 0.0001, bottom - below)
    color += color_of_night(stratum.light) * (parting * (covering - covered))
    covered = covering
    if covered >= 1 { break }
    stratum = @buried.sample(vec2(x, (F32(row) + 0.5) / F32(@buried.height)), blend)
  }

  color + rgb(0.03, 0.025, 0.035) * (1 - covered)
}

// The mud is grainy and flecked with shells, and falls into shadow farther down.
fn grit(at: Vec2) -> F32 {
  shells = smoothstep(0.7, 0.9, noise(at.rotate(vec2(300, 190))) * noise(at * 230))
  (0.5 + noise(at.rotate(vec2(520, 330))) * 0.6 + noise(at * vec2(40, 90)) * 0.35 + shells * 1.6)
    * exp(at.y * -6)
}
