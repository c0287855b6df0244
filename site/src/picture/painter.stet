// Draws the world, from back to front.
import browser
import graphics { Frame, RenderPass }
import shading { Camera2d, Vec2, transparent, vec2 }
import ../world { World }
import ./clouds
import ./film
import ./heavens
import ./hunters
import ./jellies { Jellies }
import ./lens
import ./scene { Scene }
import ./sediment { Sediment }
import ./ship
import ./snow { Snow }
import ./swarm { Swarm }
import ./water { Water }

// All that stays on the GPU between frames. It's a copy of the ocean as it was at `minute`, when
// the world had gone back `times_rewound` times.
pub type Painter {
  times_rewound: Size,
  minute: Size? = none,
  water: Water,
  animals: Swarm,
  pellets: Snow,
  mud: Sediment,
  drifters: Jellies,
}

pub fn Painter.new(world: World) -> Painter {
  Painter {
    times_rewound: world.times_rewound,
    water: Water(),
    animals: Swarm(world.ocean),
    pellets: Snow(world.ocean.pellets),
    mud: Sediment(),
    drifters: Jellies(),
  }
}

fn Painter.catch_up(edit self, world: World) {
  // Each part goes by the minute to tell what's new, and after a rewind the same minute can hold
  // another ocean.
  if @times_rewound != world.times_rewound { self = Painter(world) }

  @water.relight(world.sky.lighting())
  if @minute == world.ocean.minute { return }
  @minute = world.ocean.minute
  @water.restock(world.ocean.algae)
  @animals.catch_up(world.ocean)
  @pellets = Snow(world.ocean.pellets)
  @mud.catch_up(world.ocean)
}

// `followed` is the index of the animal to magnify.
pub fn Painter.paint(edit self, canvas: HTMLCanvasElement, world: World, followed: Size?) {
  @catch_up(world)

  var frame = Frame(canvas)
  pixel = 1 / F32(frame.height)
  now = Scene(world.sky, world.seconds(), F32(frame.width) * pixel, pixel)
  light = frame.render_to_texture(frame.width, frame.height, transparent, (edit pass) => {
    pass.camera = Camera2d { top_left: Vec2.zero(), size: vec2(now.width, 1) }
    @draw_world(edit pass, world, now)
    if followed is some(index) {
      lens.draw(edit pass, index, world.ocean, @water, F32(world.part_minute), now)
    }
  })

  film.develop(frame, light)
}

fn Painter.draw_world(self, edit pass: RenderPass, world: World, now: Scene) {
  heavens.draw(edit pass, world.sky, now)
  clouds.draw(edit pass, world.sky, now)
  @water.draw(edit pass, now)
  hunters.draw(edit pass, @water, now)
  @drifters.draw(edit pass, now)
  ship.draw(edit pass, world.sky, now)
  ship.draw_lamplight(edit pass, world.sky, now)
  @pellets.draw(edit pass, F32(world.part_minute), now)
  @animals.draw(edit pass, world.ocean, F32(world.part_minute), now)
  @mud.draw(edit pass, now)
}
