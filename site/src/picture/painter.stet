// Draws the world, from back to front.
import browser
import graphics { Frame, RenderPass }
import shading { Camera2d, Vec2, transparent, vec2 }
import ../world { World }
import ./clouds
import ./film
import ./heavens
import ./hunters
import ./jellies { Jellies }
import ./lens
import ./scene { Scene }
import ./sediment { Sediment }
import ./ship
import ./snow { Snow }
import ./swarm { Swarm }
import ./water { Water }

// All that stays on the GPU between frames. It's a copy of the ocean as it was at `minute`, when
// the world had gone back `times_rewound` times.
pub type Painter {
  times_rewound: Size,
  minute: Size? = none,
  sea: Water,
  animals: Swarm,
  pellets: Snow,
  mud: Sediment,
  drifters: Jellies,
}

pub fn Painter.new(shown: World) -> Painter {
  Painter {
    times_rewound: shown.times_rewound,
    sea: Water(),
    animals: Swarm(shown.ocean),
    pellets: Snow(shown.ocean.pellets),
    mud: Sediment(),
    drifters: Jellies(),
  }
}

fn Painter.catch_up(edit self, shown: World) {
  // Each part goes by the minute to tell what's new, and after a rewind the same minute can hold
  // another ocean.
  if @times_rewound != shown.times_rewound { self = Painter(shown) }

  @sea.relight(shown.sky.lighting())
  if @minute == shown.ocean.minute { return }
  @minute = shown.ocean.minute
  @sea.restock(shown.ocean.algae)
  @animals.catch_up(shown.ocean)
  @pellets = Snow(shown.ocean.pellets)
  @mud.catch_up(shown.ocean)
}

// `followed` is the index of the animal to magnify.
pub fn Painter.paint(edit self, canvas: HTMLCanvasElement, shown: World, followed: Size?) {
  @catch_up(shown)

  var frame = Frame(canvas)
  pixel = 1 / F32(frame.height)
  now = Scene(shown.sky, shown.seconds(), F32(frame.width) * pixel, pixel)
  light = frame.render_to_texture(frame.width, frame.height, transparent, (edit pass) => {
    pass.camera = Camera2d { top_left: Vec2.zero(), size: vec2(now.width, 1) }
    @draw_world(edit pass, shown, now)
    if followed is some(index) {
      lens.draw(edit pass, index, shown.ocean, @sea, F32(shown.part_minute), now)
    }
  })

  film.develop(frame, light)
}

fn Painter.draw_world(self, edit pass: RenderPass, shown: World, now: Scene) {
  heavens.draw(edit pass, shown.sky, now)
  clouds.draw(edit pass, shown.sky, now)
  @sea.draw(edit pass, now)
  hunters.draw(edit pass, @sea, now)
  @drifters.draw(edit pass, now)
  ship.draw(edit pass, shown.sky, now)
  ship.draw_lamplight(edit pass, shown.sky, now)
  @pellets.draw(edit pass, F32(shown.part_minute), now)
  @animals.draw(edit pass, shown.ocean, F32(shown.part_minute), now)
  @mud.draw(edit pass, now)
}
