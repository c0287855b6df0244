// The world, and what the viewer is doing to it.
import ./hand { Hand, Spot }
import ./picture/layout { ground_y, surface_y }
import ./picture/lens { Glass }
import ./picture/scene { daylight_from }
import ./record { Night, night_at }
import ./rules/census { Census }
import ./rules/grazer { Kind }
import ./rules/sky { CloudCount, CloudId, Sky }
import ./tag { Profile, Tag }
import ./world { World }

pub table Pace | label: Str     | speed: F64 {
  paused       | "Pause"        | 0.0
  normal       | "Play"         | 1.0
  fast         | "Fast forward" | 4.0
}

pub type Request =
  | press(Spot)
  | move_to(Spot)
  | release
  | withdraw
  | set_pace(Pace)
  | set_phase(F32)
  | set_cloud_count(CloudCount)
  | move_cloud(CloudId, F32)
  | move_ship(F32)
  | set_lamp(Bool)
  | tag(Kind)
  | untag

// `lens_daylight` is the daylight that placed the lens on the screen, if there's one. It's kept
// since a rewind can change the sky before the next frame moves the lens.
pub type Session {
  pub readonly world: World,
  pub readonly followed: Tag?,
  hand: Hand = Hand(),
  pace: Pace = :normal,
  lens_daylight: F32? = none,
}
  claim @world.ocean.grazers.size == 100_000

pub fn Session.new(seed: u32) -> Session {
  start = World(seed)
  Session { followed: Tag.any(:copepod, start.ocean), world: start }
}

pub fn Session.obey(edit self, request: Request) {
  // Apart from `rewind`, the viewer can only reach the ocean through the light.
  claim identical(@world.ocean, old @world.ocean)

  // No part of a tap on the lens changes which animal is followed, or its track.
  claim identical(@followed, old @followed) or match request {
    :press(spot) => not (old self).is_on_lens(spot)
    :tag(_) | :untag => true
    else => false
  }

  match request {
    :press(spot) => @press(spot)
    :move_to(spot) => @hand.move_to(spot)
    :release => @hand.release(edit @world.sky)
    :withdraw => @hand = Hand()
    :set_pace(pace) => @pace = pace
    :set_phase(phase) => @world.sky.phase = phase
    :set_cloud_count(count) => @world.sky.cloud_count = count
    :move_cloud(id, x) => @world.sky.clouds[id].x = x
    :move_ship(x) => @world.sky.ship_x = x
    :set_lamp(is_lit) => @world.sky.is_lamp_lit = is_lit
    :tag(kind) => @followed = Tag.any(kind, @world.ocean)
    :untag => @followed = none
  }
}

fn Session.press(edit self, spot: Spot) {
  @hand.press(spot, @world.sky)
  if @hand.is_holding() or @is_on_lens(spot) { return }
  if surface_y < spot.at.y < ground_y(spot.at.x / spot.width) { @followed = Tag.near(spot, @world) }
}

fn Session.is_on_lens(self, spot: Spot) -> Bool {
  @lens_daylight is some(daylight) and Glass(daylight, spot.width).covers(spot.at)
}

// `clock_minute` is the minute that the clock was drawn for.
pub fn Session.rewind(edit self, clock_minute: Size) {
  claim @pace == :paused
  claim if (old @world).can_rewind(clock_minute) {
    @world.went_back_from(old @world, clock_minute)
  } else {
    identical(self, Session { ..old self, pace: :paused })
  }

  claim @world.ocean.seabed.bands == old @world.ocean.seabed.bands
  claim @followed?.index == old @followed?.index

  @pace = :paused

  // An earlier press in the same frame may have gone back as far as there is to go.
  if not @world.can_rewind(clock_minute) { return }
  @world.rewind(clock_minute)
  @hand.drop_grip()  // Otherwise what's held would jump straight back to the pointer.
  if edit @followed is some(tagged) { tagged.rewind(@world.ocean) }
}

pub fn Session.advance(edit self, seconds: F64) {
  claim @world.ocean.seabed.builds_on(old @world.ocean.seabed)

  @world.advance(seconds * @pace.speed)
  @hand.carry(edit @world.sky)
  if edit @followed is some(tagged) { tagged.record(@world.ocean) }
  @lens_daylight = if @followed is none { none } else { daylight_from(@world.sky.sun()) }
}

// All that the page shows outside the canvas.
pub data Status {
  minute: Size,
  pace: Pace,
  can_rewind: Bool,
  sky: Sky,
  carbon: Census,
  followed: Profile?,
  pointed_at: (Spot, Night)?,
  cursor: Cursor,
}

pub type Cursor = plain | grab | grabbing

pub fn Session.status(self) -> Status {
  claim result.carbon.is_true_of(@world.ocean) and result.carbon.total() == 1_000_000_000
  claim result.minute == @world.ocean.minute
  claim result.can_rewind == @world.can_rewind(result.minute)

  Status {
    minute: @world.ocean.minute,
    pace: @pace,
    can_rewind: @world.can_rewind(@world.ocean.minute),
    sky: @world.sky,
    carbon: Census.of(@world.ocean),
    followed: @followed.map(tagged => tagged.profile(@world.ocean, @world.sky.lighting())),
    pointed_at: @pointed_at(),
    cursor: @cursor(),
  }
}

fn Session.pointed_at(self) -> (Spot, Night)? {
  spot = try @hand.spot
  (spot, try night_at(spot, @world.ocean))
}

fn Session.cursor(self) -> Cursor {
  if @hand.is_holding() { return :grabbing }
  spot = @hand.spot else return :plain
  if spot.handle(@world.sky) is none { :plain } else { :grab }
}
