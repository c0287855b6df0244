import test_tabs { BrowserTab, TestColor, css, wait }
import ./opening
import ./page_tests/helpers {
  brightness, carbon_shown, clock, color_near, colors_down, drag, followed_kind, frame, has_animals,
  height, open_ocean, open_paused, play_until, rewind, skip, width, y_at,
}
import ./picture/hunters { Fish }
import ./picture/scene { Scene }
import ./world { World }

with test_tabs

test "the copepods glow in a layer, with darker water above and below" {
  set_time_limit(8m)
  tab = open_ocean()
  layer = color_near(tab, 0.05, y_at(280))
  expect layer.g > color_near(tab, 0.05, y_at(190)).g + 40
  expect layer.g > color_near(tab, 0.05, y_at(500)).g + 40
}

// Stray krill are reddish too, but have less green.
fn is_amber(color: TestColor) -> Bool { color.r > 30 and color.r > color.g > color.r * 2 / 3 }

// They're sparse down there, so one line of pixels can miss them all.
fn has_pellets_near_floor(tab: BrowserTab) -> Bool {
  [0.04, 0.05, 0.06].any(x => colors_down(tab, x, y_at(520), y_at(580)).any(is_amber))
}

test "amber pellets fall from the animals toward the floor" {
  set_time_limit(8m)
  tab = open_ocean()
  expect colors_down(tab, 0.05, y_at(390), y_at(450)).any(is_amber)
  expect colors_down(tab, 0.05, y_at(150), y_at(210)).all(color => color.r < 25)
  expect not has_pellets_near_floor(tab)

  skip(tab, 6s)
  expect has_pellets_near_floor(tab)
}

test "the first screen has a low sun on the right, and green algae under the surface" {
  set_time_limit(8m)
  tab = open_ocean()
  expect color_near(tab, 0.937, 0.192).g > 240 and color_near(tab, 0.85, 0.192).g < 220

  // The algae hang in wisps, with blue water between them, and are thin under the cloud at 0.3.
  is_green = [0.15, 0.3].map(
    x => colors_down(tab, x, y_at(25), y_at(60))
      .any(color => color.g > max(color.b + 20, color.r + 60))
  )
  expect is_green == [true, false]
}

test "at night the moon, the clouds, the ship and its lamp show against the dark" {
  set_time_limit(8m)
  tab = open_ocean(is_drawn: false)
  skip(tab, 10s)
  night = brightness(color_near(tab, 0.8, 0.12))
  expect night < 200
  expect brightness(color_near(tab, 0.425, 0.04)) > 550
  expect brightness(color_near(tab, 0.32, 0.11)) > night + 60

  hull = color_near(tab, 0.652, 0.203)
  expect hull.r > hull.b + 30
  expect color_near(tab, 0.675, y_at(30)).r > color_near(tab, 0.9, y_at(10)).r + 80
}

test "the world goes on where it left off after the GPU is lost" {
  set_time_limit(8m)
  tab = open_ocean()
  unlit = color_near(tab, 0.2, y_at(15))
  drag(tab, (0.7, 0.2), (0.2, 0.2))
  wait(frame)
  tab.lose_gpu(missing_for: 1s)
  skip(tab, 2300ms)
  expect color_near(tab, 0.2, y_at(15)).r > unlit.r + 50
  expect has_animals(tab, 0.05, 275)
}

test "the picture comes back if the GPU is lost and found while the tab is hidden" {
  set_time_limit(8m)
  tab = open_ocean(is_drawn: false)
  tab.hide()
  tab.lose_gpu(missing_for: 1s)
  wait(5s)
  tab.show()
  skip(tab, frame)
  expect has_animals(tab, 0.05, 275)
}

test "Pause works while the GPU is away" {
  set_time_limit(8m)
  tab = open_ocean(is_drawn: false)
  tab.lose_gpu(missing_for: 1s)
  tab.click("Pause")
  wait(4s)
  expect clock(tab) == "Day 25, 17:30"
}

test "nothing that the viewer does is lost, wherever in it the GPU goes" {
  set_time_limit(8m)
  tab = open_ocean(is_drawn: false)
  lost_before = each(0, 2, 4)
  for step in 0..=5 {
    if step == lost_before { tab.lose_gpu(missing_for: 1s) }
    match step {
      0 => tab.click("Pause")
      1 => tab.finger_down(css("canvas"), 0.7 * width, 0.2 * height)
      2 => tab.finger_move(css("canvas"), 0.3 * width, 0.2 * height)
      3 => tab.finger_up()
      4 => for (slider, mark) in [("Moon", "75"), ("Clouds", "5"), ("Cloud's place", "60")] {
        tab.type(slider, mark)
      }
      else => for button in ["Lamp", "Krill"] { tab.click(button) }
    }

    wait(frame)
  }

  wait(3s)
  expect ["Ship", "Moon", "Clouds", "Cloud's place"].map(slider => tab.value(slider))
    == ["30", "75", "5", "60"]
  expect not tab.is_checked("Lamp") and tab.texts(followed_kind()) == ["Krill"]
}

test "the ledger's five pools add up to its total, while the animals eat the algae" {
  set_time_limit(8m)
  tab = open_ocean(is_drawn: false)
  expect tab.texts(css(".ledger dt")) == ["Air", "Algae", "Animals", "Pellets", "Sediment", "Total"]
  at_dusk = carbon_shown(tab)
  wait(9s)
  at_night = carbon_shown(tab)

  for pools in [at_dusk, at_night] {
    expect pools[..5].sum() == pools[5] == 1_000_000_000
    expect pools[0] > pools[4] > pools[1] > pools[2] > pools[3] > 0
  }

  expect at_night[1] < at_dusk[1] and at_night[2] > at_dusk[2]
}

test "each row of the ledger shows its own pool" {
  set_time_limit(8m)
  tab = open_paused()
  shown = carbon_shown(tab)

  // The clock only shows tens of minutes, so a copy of the world is run until its air matches.
  var twin = World(1)
  while twin.ocean.air != shown[0] and twin.ocean.minute < opening.minute + 10 { twin.advance(0.1) }

  sea = twin.ocean
  expect shown[..5] == [
    sea.air,
    sea.algae.cells.sum(),
    sea.grazers.sum(animal => animal.gut),
    sea.pellets.sinking.sum(pellet => pellet.carbon),
    sea.seabed.bands.sum(band => band.thickness.sum()) + sea.seabed.fresh.sum(),
  ]
}

test "the clock can be paused, and run fast" {
  set_time_limit(8m)
  tab = open_ocean(is_drawn: false)
  tab.click("Pause")
  wait(2s)
  expect clock(tab) == "Day 25, 17:30"
  expect tab.has_text(css(".caption"), "the ascent begins")

  tab.click("Fast forward")
  wait(2s)
  expect clock(tab) == "Day 25, 20:40"
  expect tab.has_text(css(".caption"), "Moonlight holds them back")
}

test "the heading says how many animals there are" {
  expect test_tabs.open_tab("/").texts(css("hgroup p"))[0].starts_with("100,000 grazers")
}

test "a browser with no GPU is told why there's no ocean" {
  tab = test_tabs.open_tab("/")
  expect tab.has_text(css("[role=alert]"), "WebGPU")
}

test "the depth scale lines up with the water" {
  set_time_limit(8m)
  tab = open_ocean(is_drawn: false)
  expect tab.texts(css(".depth")) == ["100 m", "200 m", "300 m", "400 m", "500 m"]
  mark = tab.bounding_box(css(".depth", text: "300 m"))
  expect (mark.y + mark.height / 2.0 - 0.51 * height).abs() < 1.0
}

test "the scenery has silver fish in the light, and jellyfish that glow after dark" {
  set_time_limit(8m)
  tab = open_ocean()
  fish = Fish(2, Scene(opening.first_sky(), 0.2, 1.25, 0)).at.to_f64()
  flank = colors_down(tab, fish.x / 1.25, fish.y - 0.005, fish.y + 0.006).map(brightness)
  expect (flank.max() else 0) > (flank.min() else 0) + 100

  skip(tab, 10s)
  expect color_near(tab, 0.153, 0.635).b > 100 and color_near(tab, 0.25, 0.635).b < 50
}

test "animals that have fed under a cloud are gold, and hungry krill are pink" {
  set_time_limit(8m)
  tab = open_ocean()
  krill = color_near(tab, 0.05, y_at(350))
  expect krill.r > krill.b > krill.g

  skip(tab, 16s)
  fed = color_near(tab, 0.35, y_at(25))
  expect fed.r > fed.g > fed.b
}

// ## Going back an hour

test "Rewind works while the GPU is away" {
  set_time_limit(8m)
  tab = open_ocean(is_drawn: false)
  play_until(tab, "Day 25, 19:30")
  tab.lose_gpu(missing_for: 1s)
  expect rewind(tab, 2) == ["Day 25, 19:00", "Day 25, 18:00"]
  skip(tab, 3s)
  expect clock(tab) == "Day 25, 18:00" and has_animals(tab, 0.05, 250)
}
