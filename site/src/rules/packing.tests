import ./units { slice_width }

test "any animals come back as they were packed" (animals: List<Grazer>) {
  expect PackedGrazers.of(animals).unpack() == animals
}

test "an animal at the top of every range comes back as it was packed" {
  corner = Position { place: slice_width - 1, depth: floor_depth }
  traits = Traits { kind: :krill, visibility: 160, feeding_depth: floor_depth }
  animal = Grazer { traits, gut: full, at: corner, came_from: corner }
  expect PackedGrazers.of([animal]).unpack() == [animal]
}
