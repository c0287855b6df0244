// The animals, packed into plain words. A browser would drop frames if it had to copy 100,000
// records, and later sweep them up.
import ./grazer { Grazer, Kind, Position, Traits, full }
import ./units { floor_depth }

// From the top, its bits hold the place and the depth.
type PackedPosition = u32 where it >> 28 == 0 and it & 0x1fff <= floor_depth

fn pack_position(at: Position) -> PackedPosition {
  claim unpack_position(result) == at

  (u32(at.place) << 13) | u32(at.depth)
}

fn unpack_position(word: PackedPosition) -> Position {
  Position { place: Int(word >> 13), depth: Int(word & 0x1fff) }
}

// From the top, its bits hold the feeding depth, the visibility less 80, the gut and the kind.
type PackedBody = u32
  where it >> 14 <= floor_depth
    and (it >> 7) & 0x7f <= 80
    and (it >> 2) & 0x1f <= full
    and it & 3 < 3

fn pack_body(animal: Grazer) -> PackedBody {
  claim unpack_traits(result) == animal.traits and unpack_gut(result) == animal.gut

  (u32(animal.traits.feeding_depth) << 14)
    | (u32(animal.traits.visibility - 80) << 7)
    | (u32(animal.gut) << 2)
    | u32(Int(animal.traits.kind))
}

fn unpack_traits(word: PackedBody) -> Traits {
  Traits {
    kind: Kind.all[word & 3],
    visibility: Int((word >> 7) & 0x7f) + 80,
    feeding_depth: Int(word >> 14),
  }
}

fn unpack_gut(word: PackedBody) -> grazer.Gut { Int((word >> 2) & 0x1f) }

pub type PackedGrazers {
  bodies: List<PackedBody>,
  at: List<PackedPosition>,
  came_from: List<PackedPosition>,
}
  claim @bodies.size == @at.size == @came_from.size

pub fn PackedGrazers.of(animals: [Grazer]) -> PackedGrazers {
  claim result.unpack() == animals

  var bodies: List<PackedBody> = List.filled(animals.size, 0)
  var at: List<PackedPosition> = List.filled(animals.size, 0)
  var came_from: List<PackedPosition> = List.filled(animals.size, 0)

  // One pass is several times quicker than three would be.
  for index, animal in animals {
    bodies[index] = pack_body(animal)
    at[index] = pack_position(animal.at)
    came_from[index] = pack_position(animal.came_from)
  }

  PackedGrazers { bodies, at, came_from }
}

pub fn PackedGrazers.unpack(self) -> List<Grazer> {
  List.filled_by(@bodies.size, index => Grazer {
    traits: unpack_traits(@bodies[index]),
    gut: unpack_gut(@bodies[index]),
    at: unpack_position(@at[index]),
    came_from: unpack_position(@came_from[index]),
  })
}
