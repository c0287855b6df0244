// The canvas, and the loop that moves the world on and draws it at each frame.
import browser
import gpu
import graphics
import shading { vec2 }
import ./fair_test/plan { Plan }
import ./hand { Spot }
import ./lab
import ./picture/painter { Painter }
import ./record { Night, read_new_bands }
import ./session { Request, Session, Status }

var screen: HTMLCanvasElement? = none

// ## The frame loop

task play {
  run while @screen is some(canvas)

  var current = Session(1), artist: Painter? = none
  var last_frame = await Window.next_frame()
  loop {
    now = await Window.next_frame()

    // A hidden tab gets no frames, so the gap is limited.
    seconds = min(now - replace(edit last_frame, now), 100.0) / 1000.0
    had_errands = not @errands.is_empty()
    carry_out_errands(edit current)

    // Time stands still while there's no GPU, but the controls go on working.
    if @has_gpu == true {
      pass_time(edit current, seconds, now, had_errands)
      paint(edit artist, canvas, current)
    } else if had_errands {
      publish(current)
    }
  }
}

fn pass_time(edit current: Session, seconds: F64, now: F64, had_errands: Bool) {
  // A press is carried out before time moves again, so a Rewind that's left lit will work.
  claim if @status is some(status) and status.can_rewind { current.world.can_rewind(status.minute) }

  current.advance(seconds)
  if had_errands or is_panel_stale(current, now) {
    publish(current)
    @last_published = now
  }
}

// ## Errands

// The session belongs to `play`, so what the viewer asks for waits here until the next frame.
//
// A rewind isn't a Request, since it's proved that no Request changes the ocean. Nor is a fair
// test, which is the lab's job. Both wait in line with the requests, so that a test starts from
// the world as it was when it was asked for.
type Errand = obey(Request) | rewind(clock_minute: Size) | run_test(Plan)
var errands: List<Errand> = []

pub fn ask(request: Request) { line_up(:obey(request)) }

pub fn ask_to_rewind(clock_minute: Size) { line_up(:rewind(clock_minute)) }

pub fn ask_for_test(chosen: Plan) { line_up(:run_test(chosen)) }

// The canvas hears the pointer before there's an ocean in it. An errand then would bring up the
// panel, even in a browser that has no GPU.
fn line_up(errand: Errand) {
  if @status is not none { @errands.push(errand) }
}

fn carry_out_errands(edit current: Session) {
  for errand in replace(edit @errands, []) {
    match errand {
      :obey(request) => current.obey(request)
      :rewind(clock_minute) => current.rewind(clock_minute)
      :run_test(chosen) => lab.run(chosen, current.world.ocean, current.world.sky)
    }
  }
}

// ## What the panel shows

pub var status: Status? = none
pub var nights: List<Night> = []

// In milliseconds. Laying the panel out at every frame would cost as much as the ocean does.
const panel_interval = 90.0
var last_published = 0.0

// The panel's figures may lag, but it can't go on offering an hour that nightfall has taken.
fn is_panel_stale(current: Session, now: F64) -> Bool {
  published = @status else return true
  offers_lost_hour = published.can_rewind and not current.world.can_rewind(published.minute)
  now - @last_published > panel_interval or offers_lost_hour
}

fn publish(current: Session) {
  @status = current.status()
  bands = current.world.ocean.seabed.bands
  if @nights.size < bands.size { read_new_bands(edit @nights, bands) }
}

// ## The GPU

pub var has_gpu: Bool? = none
var was_gpu_lost = false

// A browser may take its GPU away, as after a long sleep, and then have none for a while.
task find_gpu {
  loop {
    @has_gpu = await gpu.start()
    if @has_gpu == true {
      await gpu.lost()
      (@has_gpu, @was_gpu_lost) = (none, true)
    }

    await sleep(2s)
  }
}

fn paint(edit artist: Painter?, canvas: HTMLCanvasElement, current: Session) {
  // A painter's buffers go with the GPU, which may have gone and come back between two frames.
  if replace(edit @was_gpu_lost, false) { artist = none }
  graphics.resize_to_display(canvas, most_pixels: 2_500_000)
  if artist is none { artist = Painter(current.world) }
  if edit artist is some(ready) { ready.paint(canvas, current.world, current.followed?.index) }
}

// ## The canvas

fn spot_of(event: PointerEvent) -> Spot {
  height = max(event.height, 1.0)
  Spot {
    at: vec2(F32(event.x / height), F32(event.y / height)),
    width: F32(max(event.width, 1.0) / height),
  }
}

pub view Picture() {
  // While one finger is down, any others are ignored.
  var pressing: Int? = none

  fn press(event: PointerEvent) {
    if event.button != 0 or (@pressing is some(id) and id != event.id) { return }
    @pressing = event.id
    ask(:press(spot_of(event)))
  }

  fn let_go(event: PointerEvent, request: Request) {
    if @pressing != event.id { return }
    @pressing = none
    ask(request)
  }

  <canvas
    class="cursor-{(@status?.cursor else :plain).name}"
    role="img"
    aria-label="A slice of ocean, 600 meters deep. A glowing layer of plankton rises at night and sinks by day, over a banded seabed."
    on.mount={@screen = element}
    on.pointerdown={press(event)}
    on.pointermove={if @pressing is none or @pressing == event.id { ask(:move_to(spot_of(event))) }}
    on.pointerup={let_go(event, :release)}
    on.pointerleave={if @pressing is none and not event.touch { ask(:withdraw) }}
    on.pointercancel={let_go(event, :withdraw)}
  ></canvas>
}
