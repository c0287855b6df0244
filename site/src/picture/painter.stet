// Draws the world, from back to front.
import browser
import graphics { Frame, RenderPass }
import shading { Camera2d, Vec2, transparent, vec2 }
import ../world { World }
import ./film
import ./scene { Scene }
import ./swarm { Swarm }
import ./water { Water }

// All that stays on the GPU between frames, which can be made again from the world.
pub type Painter { sea: Water, animals: Swarm }

pub fn Painter.new(shown: World) -> Painter {
  Painter { sea: Water(), animals: Swarm(shown.ocean) }
}

pub fn Painter.paint(edit self, canvas: HTMLCanvasElement, shown: World) {
  @sea.catch_up(shown.sky.lighting(), shown.ocean.algae)
  @animals.catch_up(shown.ocean)

  var frame = Frame(canvas)
  pixel = 1 / F32(frame.height)
  now = Scene(shown.sky, shown.seconds(), F32(frame.width) * pixel, pixel)
  light = frame.render_to_texture(frame.width, frame.height, transparent, (edit pass) => {
    pass.camera = Camera2d { top_left: Vec2.zero(), size: vec2(now.width, 1) }
    @draw_sea(edit pass, shown, now)
  })

  film.develop(frame, light)
}

fn Painter.draw_sea(self, edit pass: RenderPass, shown: World, now: Scene) {
  @sea.draw(edit pass, now)
  @animals.draw(edit pass, shown.ocean, F32(shown.part_minute), now)
}
