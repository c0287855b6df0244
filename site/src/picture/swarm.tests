import ../rules/grazer { Position, Traits }
import ../rules/units { column_count, starlight, sunlight }

test "a speck has its animal's kind and meal, and takes the short way across the edge" {
  animal = Grazer {
    traits: Traits { kind: :sea_butterfly, visibility: 120, feeding_depth: 300 },
    gut: 12,
    came_from: Position { place: slice_width * 7 / 8, depth: 5000 },
    at: Position { place: slice_width / 8, depth: 4800 },
  }

  speck = Speck.of(animal, 5)
  expect speck.from == vec2(0.875, 5000) and speck.stroke == vec2(0.25, -200)
  expect speck.kind == :sea_butterfly and speck.fed == 0.75
}

test "a shift's strokes begin at its turn, and end at its next" {
  sea = Ocean(1, 0, 43, [0; column_count])
  expect progress(sea, 3, 0) == 0 and progress(sea, 8, 0) == 0.5 and progress(sea, 4, 1) == 1
}

test "the GPU is given all 100,000 animals as they are now, however many minutes a frame took" {
  set_time_limit(2m)
  var sea = Ocean(1, 100_000, 0, [sunlight; column_count])
  var drawn = Swarm(sea)
  for minutes in [0, 1, 3, 10, 23] {
    for _ in 0..minutes { sea.step([starlight; column_count]) }
    drawn.catch_up(sea)

    var index = 0
    for snapshot in drawn.shifts {
      expect snapshot.first == index
      for words in snapshot.words.read().chunks(words_each) {
        expect (words[0], words[1], words[2]) == pack(sea.grazers[index])
        index += 1
      }
    }

    expect index == 100_000
  }
}

// The painter's tests compare two copies by this.
pub fn words_on_gpu(animals: Swarm) -> List<u32> {
  animals.shifts.flat_map(snapshot => snapshot.words.read())
}
