// The canvas, and the loop that moves the world on and draws it at each frame.
import browser
import gpu
import graphics
import shading { vec2 }
import ./fair_test/plan { Plan }
import ./hand { Spot }
import ./lab
import ./picture/painter { Painter }
import ./record { Night, read_new_bands }
import ./session { Request, Session, Status }

// In milliseconds. Laying the panel out at every frame would cost as much as the ocean does.
const panel_interval = 90.0

var screen: HTMLCanvasElement? = none
pub var has_gpu: Bool? = none
var was_gpu_lost = false
pub var status: Status? = none
pub var nights: List<Night> = []

// A test waits in line with the requests, so it starts from the sky as it was when it was asked
// for.
type Errand = obey(Request) | rewind(shown: Size) | run_test(Plan)
var errands: List<Errand> = []

// The session belongs to `play`, which carries a request out at the next frame.
pub fn ask(request: Request) {
  if @status is not none { @errands.push(:obey(request)) }
}

pub fn ask_to_rewind(shown: Size) { @errands.push(:rewind(shown)) }

pub fn ask_for_test(chosen: Plan) { @errands.push(:run_test(chosen)) }

// A browser may take its GPU away, as after a long sleep, and then have none for a while.
task find_gpu {
  loop {
    @has_gpu = await gpu.start()
    if @has_gpu == true {
      await gpu.lost()
      (@has_gpu, @was_gpu_lost) = (none, true)
    }

    await sleep(2s)
  }
}

task play {
  run while @screen is some(canvas)

  var current = Session(1)
  var artist: Painter? = none
  var last_frame = await Window.next_frame(), last_published = last_frame
  loop {
    now = await Window.next_frame()

    // A hidden tab gets no frames, so the gap is limited.
    seconds = min(now - replace(edit last_frame, now), 100.0) / 1000.0
    asked = replace(edit @errands, [])
    for errand in asked {
      match errand {
        :obey(request) => current.obey(request)
        :rewind(shown) => current.rewind(shown)
        :run_test(chosen) => lab.run(chosen, current.world.ocean, current.world.sky)
      }
    }

    // Time stands still while there's no GPU, but the controls go on working.
    if @has_gpu != true {
      if not asked.is_empty() { publish(current) }
      continue
    }

    is_panel_due = not asked.is_empty() or now - last_published > panel_interval
    if pass_time(edit current, seconds, is_panel_due) { last_published = now }

    // The GPU may have gone and come back between two frames.
    if replace(edit @was_gpu_lost, false) { artist = none }
    graphics.resize_to_display(canvas, most_pixels: 2_500_000)
    if artist is none { artist = Painter(current.world) }
    if edit artist is some(ready) { ready.paint(canvas, current.world, current.followed?.index) }
  }
}

// Returns whether it published. The panel's figures may lag, but it can't go on offering an hour
// that nightfall has taken.
fn pass_time(edit current: Session, seconds: F64, is_panel_due: Bool) -> Bool {
  // A press is carried out before time moves again, so a Rewind that's left lit will work.
  claim if @status is some(shown) and shown.can_rewind { current.world.can_rewind(shown.minute) }

  current.advance(seconds)
  if not is_panel_due and @status is some(shown) {
    if not shown.can_rewind or current.world.can_rewind(shown.minute) { return false }
  }

  publish(current)
  true
}

fn publish(current: Session) {
  @status = current.status()
  bands = current.world.ocean.seabed.bands
  if @nights.size < bands.size { read_new_bands(edit @nights, bands) }
}

fn spot_of(event: PointerEvent) -> Spot {
  height = max(event.height, 1.0)
  Spot {
    at: vec2(F32(event.x / height), F32(event.y / height)),
    width: F32(max(event.width, 1.0) / height),
  }
}

pub view Picture() {
  // While one finger is down, any others are ignored.
  var pressing: Int? = none

  fn press(event: PointerEvent) {
    if event.button != 0 or (@pressing is some(id) and id != event.id) { return }
    @pressing = event.id
    ask(:press(spot_of(event)))
  }

  fn let_go(event: PointerEvent, request: Request) {
    if @pressing != event.id { return }
    @pressing = none
    ask(request)
  }

  <canvas
    class="cursor-{(@status?.cursor else :plain).name}"
    role="img"
    aria-label="A slice of ocean, 600 meters deep. A glowing layer of plankton rises at night and sinks by day, over a banded seabed."
    on.mount={@screen = element}
    on.pointerdown={press(event)}
    on.pointermove={if @pressing is none or @pressing == event.id { ask(:move_to(spot_of(event))) }}
    on.pointerup={let_go(event, :release)}
    on.pointerleave={if @pressing is none and not event.touch { ask(:withdraw) }}
    on.pointercancel={let_go(event, :withdraw)}
  ></canvas>
}
