// A tag on one animal, which records how deep it swims.
import ./hand { Spot }
import ./picture/scene { Scene }
import ./picture/swarm
import ./rules/grazer { Grazer, Gut, Kind, full }
import ./rules/ocean { Ocean }
import ./rules/units { Depth, Lighting, day, slice_width }
import ./world { World }

const minutes_per_fix = 20
pub const longest_track = 2 * day / minutes_per_fix

pub data Fix { minute: Size, depth: Depth, gut: Gut, is_day: Bool }

// `index` is the animal's place in the ocean's list.
pub type Tag { pub readonly index: Size, track: List<Fix> = [] }

// Tags the animal that's drawn nearest to a spot in the picture.
pub fn Tag.near(spot: Spot, world: World) -> Tag? {
  now = Scene(world.sky, world.seconds(), spot.width, 0)
  var nearest: Tag? = none, least = F32.max_value()
  for index in 0..world.ocean.grazers.size {
    at = swarm.point_of(index, world.ocean, F32(world.part_minute), now)
    distance = (at - spot.at).length()
    if distance < least { (nearest, least) = (Tag { index }, distance) }
  }

  nearest
}

// Tags an animal of this kind from the middle of the slice.
pub fn Tag.any(kind: Kind, sea: Ocean) -> Tag? {
  index = try sea.grazers.find_where(
    animal => animal.traits.kind == kind
      and (animal.at.place - slice_width / 2).abs() < slice_width / 8
  )
  Tag { index }
}

pub fn Tag.record(edit self, sea: Ocean) {
  if @track.last() is some(last) and sea.minute / minutes_per_fix <= last.minute / minutes_per_fix {
    return
  }

  animal = sea.grazers[@index]
  @track.push(Fix {
    minute: sea.minute,
    depth: animal.at.depth,
    gut: animal.gut,
    is_day: day / 4 <= sea.minute % day < day * 3 / 4,
  })

  if @track.size > longest_track { _ = @track.remove(0) }
}

// Drops the part of the track that's later than this ocean.
pub fn Tag.rewind(edit self, sea: Ocean) {
  claim @index == old @index and @track == old @track.filter(fix => fix.minute <= sea.minute)

  @track.retain(fix => fix.minute <= sea.minute)
}

// The animal, the depth that it picks, and those that its twins would if they differed only in
// hunger.
pub data Profile {
  animal: Grazer,
  goal: Depth,
  starving_goal: Depth,
  full_goal: Depth,
  track: List<Fix>,
}

pub fn Tag.profile(self, sea: Ocean, lighting: Lighting) -> Profile {
  claim result.starving_goal <= result.goal <= result.full_goal
  claim result.animal == sea.grazers[@index] and result.goal == result.animal.goal(lighting)
  claim if result.full_goal > result.animal.traits.feeding_depth {
    result.starving_goal < result.full_goal
  }

  animal = sea.grazers[@index]
  Profile {
    animal,
    goal: animal.goal(lighting),
    starving_goal: Grazer { ..animal, gut: 0 }.goal(lighting),
    full_goal: Grazer { ..animal, gut: full }.goal(lighting),
    track: @track,
  }
}
