// The animals, each as a speck of light. The GPU has a copy of each shift, which is sent again when
// that shift has taken a turn, and slides its animals along in between.
import gpu
import graphics { RenderPass }
import shading { Rgb, Vec2, direction, fract, random, rgb, sin, smoothstep, vec2 }
import ../rules/grazer { Grazer, Kind, full }
import ../rules/ocean { Ocean, Shift, shift_count }
import ../rules/sky { offset }
import ../rules/units { slice_width }
import ./dots { Dot }
import ./layout { surface_y, y_of_depth }
import ./scene { Scene }

// `from` and `stroke` have an x from 0.0 to 1.0 across the slice, and a y that's a Depth.
// `nearness` is how close to the viewer it swims, and like `fed` runs from 0.0 to 1.0.
pub data Speck { from: Vec2, stroke: Vec2, kind: Kind, fed: F32, nearness: F32 }

// An animal goes to the GPU as plain words, which are much quicker to send than records are.
const words_each = 3

fn pack(animal: Grazer) -> (u32, u32, u32) {
  (
    (u32(animal.came_from.place) << 16) | u32(animal.came_from.depth),
    (u32(animal.at.place) << 16) | u32(animal.at.depth),
    (u32(animal.gut) << 16) | u32(Int(animal.traits.kind)),
  )
}

fn unpack(came_from: u32, at: u32, body: u32, index: Size) -> Speck {
  (from, to) = (unpack_position(came_from), unpack_position(at))
  Speck {
    from,
    stroke: vec2(offset(from.x, to.x), to.y - from.y),
    kind: Kind.all[body & 0xffff],
    fed: F32(body >> 16) / full,
    nearness: random(index),
  }
}

fn unpack_position(word: u32) -> Vec2 { vec2(F32(word >> 16) / slice_width, F32(word & 0xffff)) }

pub fn Speck.of(animal: Grazer, index: Size) -> Speck {
  (came_from, at, body) = pack(animal)
  unpack(came_from, at, body, index)
}

// `turn` is the minute at which these animals last moved, and `first` is the first one's index.
type Snapshot { turn: Int, first: Size, words: gpu.Buffer<u32> }

fn last_turn(sea: Ocean, shift: Shift) -> Int {
  sea.minute - (sea.minute - shift).floor_mod(shift_count)
}

// How far a shift's animals are through their strokes, from 0.0 to 1.0.
pub fn progress(sea: Ocean, shift: Shift, part_minute: F32) -> F32 {
  (F32(sea.minute - last_turn(sea, shift)) + part_minute) / shift_count
}

fn Snapshot.of(sea: Ocean, shift: Shift) -> Snapshot {
  (first, end) = sea.bounds_of(shift)
  var words = List.filled((end - first) * words_each, u32(0))
  for k, animal in sea.grazers[first..end] {
    at = k * words_each
    (words[at], words[at + 1], words[at + 2]) = pack(animal)
  }

  Snapshot { turn: last_turn(sea, shift), first, words: gpu.Buffer.of(words) }
}

fn Snapshot.draw(self, edit pass: RenderPass, along: F32, now: Scene) {
  dots.draw(edit pass, @words.size / words_each, now, k => {
    (words, at) = (@words.items(), k * words_each)
    unpack(words[at], words[at + 1], words[at + 2], @first + k).dot(along, now)
  })
}

pub type Swarm { shifts: List<Snapshot> }

pub fn Swarm.new(sea: Ocean) -> Swarm {
  Swarm { shifts: List.filled_by(shift_count, shift => Snapshot.of(sea, shift)) }
}

pub fn Swarm.catch_up(edit self, sea: Ocean) {
  for shift in 0..shift_count {
    if @shifts[shift].turn != last_turn(sea, shift) { @shifts[shift] = Snapshot.of(sea, shift) }
  }
}

pub fn Swarm.draw(self, edit pass: RenderPass, sea: Ocean, part_minute: F32, now: Scene) {
  for shift in 0..shift_count {
    @shifts[shift].draw(edit pass, progress(sea, shift, part_minute), now)
  }
}

fn Speck.dot(self, along: F32, now: Scene) -> Dot {
  radius = 0.0009 + @nearness.powi(40) * 0.0011
  Dot {
    at: @point(along, now),
    radii: vec2(radius, radius),
    color: @color() * (0.42 + @nearness.powi(12) * 0.8),
  }
}

// Each animal wanders round its true place, and a few go far enough to fray the layer's edges.
pub fn Speck.point(self, along: F32, now: Scene) -> Vec2 {
  swum = @from + @stroke * along
  at = vec2(fract(swum.x) * now.width, y_of_depth(swum.y))
  roaming = fract(@nearness * 61).powi(14) * min(0.03, (at.y - surface_y) * 0.5)
  at + eddies(at, F32(Int(@kind)), now) + direction(@nearness * 900 + now.time * 0.3) * roaming
}

// Where an animal is drawn.
pub fn point_of(index: Size, sea: Ocean, part_minute: F32, now: Scene) -> Vec2 {
  Speck.of(sea.grazers[index], index).point(progress(sea, sea.shift_of(index), part_minute), now)
}

// Eddies gather each kind into its own drifting skeins. They die away toward the water's edges.
fn eddies(at: Vec2, kind: F32, now: Scene) -> Vec2 {
  time = now.time * 0.3
  swell = vec2(sin(at.y * 17 + time), sin(at.x * 9 + time * 1.3) + 0.5 * sin(at.x * 23 - time))
  bent = at + swell * 0.02 + kind * 1.7
  wide = sin(bent.x * 31 + 2.2 * sin(bent.y * 37 - time) + time * 1.1)
  fine = sin(bent.y * 120 + 2.8 * sin(bent.x * 41 + time * 1.7) + wide)
  room = smoothstep(0, 0.05, at.y - surface_y)
  margin = smoothstep(0, 0.05, min(at.x, now.width - at.x))
  vec2((wide * 0.008) * margin, (swell.y * 0.006 + fine * 0.0045) * room)
}

pub const meal_color = rgb(1, 0.55, 0.07)

pub table color_of(kind: Kind) -> Rgb {
  :copepod       => rgb(0.08, 0.66, 0.95)
  :sea_butterfly => rgb(0.45, 0.28, 1.2)
  :krill         => rgb(1.05, 0.14, 0.3)
}

// An animal turns gold as it fills, so the carbon can be seen going down.
fn Speck.color(self) -> Rgb { color_of(@kind).mix(meal_color, smoothstep(0.2, 0.7, @fed)) }
