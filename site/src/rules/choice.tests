import ./units { full_moonlight, meter, starlight, sunlight }

fn meters_down(hunger: Hunger, surface: Light) -> Int {
  choose_depth(choose_limit(hunger, 100), 10 * meter, surface) / meter
}

test "by starlight even a full animal stays near the top" {
  expect meters_down(starving, starlight) == 10
  expect meters_down(0, starlight) == 35
}

test "under a full moon only a hungry animal comes up to feed" {
  expect meters_down(starving, full_moonlight) == 43
  expect meters_down(0, full_moonlight) == 155
}

test "by day every animal hides, but none needs the floor" (
  hunger: Hunger,
  visibility: Visibility,
) {
  depth = choose_depth(choose_limit(hunger, visibility), 0, sunlight)
  expect 200 * meter < depth < 500 * meter
}
