// The page as a whole. Each larger subject has a file of its own in page_tests/.
import test_tabs { css, wait }
import ./opening
import ./page_tests/helpers {
  carbon_shown, clock, color_near, drag, followed_kind, frame, has_animals, height, open_desktop,
  open_ocean, open_paused, play_until, rewind, skip, width, y_at,
}
import ./world { World }

with test_tabs

// ## The heading and the clock

test "the heading says how many animals there are" {
  expect test_tabs.open_tab("/").texts(css("hgroup p"))[0].starts_with("100,000 grazers")
}

test "the clock can be paused, and run fast" {
  set_time_limit(8m)
  tab = open_ocean(is_drawn: false)
  tab.click("Pause")
  wait(2s)
  expect clock(tab) == "Day 25, 17:30"
  expect tab.has_text(css(".caption"), "the ascent begins")

  tab.click("Fast forward")
  wait(2s)
  expect clock(tab) == "Day 25, 20:40"
  expect tab.has_text(css(".caption"), "Moonlight holds them back")
}

// ## The carbon counts

test "the ledger's five pools add up to its total, while the animals eat the algae" {
  set_time_limit(8m)
  tab = open_ocean(is_drawn: false)
  expect tab.texts(css(".ledger dt")) == ["Air", "Algae", "Animals", "Pellets", "Sediment", "Total"]
  at_dusk = carbon_shown(tab)
  wait(9s)
  at_night = carbon_shown(tab)

  for pools in [at_dusk, at_night] {
    expect pools[..5].sum() == pools[5] == 1_000_000_000
    expect pools[0] > pools[4] > pools[1] > pools[2] > pools[3] > 0
  }

  expect at_night[1] < at_dusk[1] and at_night[2] > at_dusk[2]
}

test "each row of the ledger shows its own pool" {
  set_time_limit(8m)
  tab = open_paused()
  pools = carbon_shown(tab)

  // The clock only shows tens of minutes, so a copy of the world is run until its air matches.
  var twin = World(1)
  while twin.ocean.air != pools[0] and twin.ocean.minute < opening.minute + 10 { twin.advance(0.1) }

  sea = twin.ocean
  expect pools[..5] == [
    sea.air,
    sea.algae.cells.sum(),
    sea.grazers.sum(animal => animal.gut),
    sea.pellets.sinking.sum(pellet => pellet.carbon),
    sea.seabed.bands.sum(band => band.thickness.sum()) + sea.seabed.fresh.sum(),
  ]
}

test "only the three small pools have bars, and each is filled by its share of 1,900,000" {
  set_time_limit(8m)
  tab = open_desktop()
  expect tab.texts(css(".ledger div:has(.bar) dt")) == ["Algae", "Animals", "Pellets"]

  (bars, fills) = (tab.bounding_boxes(css(".bar")), tab.bounding_boxes(css(".bar span")))
  shares = List.filled_by(3, row => fills[row].width / bars[row].width)
  for row, units in carbon_shown(tab)[1..4] {
    expect (shares[row] - F64(units) / 1_900_000.0).abs() < 0.001
  }

  expect (shares[0] - 0.74).abs() < 0.01 and 0.06 < shares[1] < 0.07
}

// ## Without a GPU

test "a browser with no GPU is told why there's no ocean" {
  tab = test_tabs.open_tab("/")
  expect tab.has_text(css("[role=alert]"), "WebGPU")
}

test "with no GPU, a pointer on the empty picture doesn't bring up the panel" {
  tab = test_tabs.open_tab("/")
  tab.click(css("canvas"))
  wait(1s)
  expect tab.count(css(".clock")) == 0
}

test "the world goes on where it left off after the GPU is lost" {
  set_time_limit(8m)
  tab = open_ocean()
  unlit = color_near(tab, 0.2, y_at(15))
  drag(tab, (0.7, 0.2), (0.2, 0.2))
  wait(frame)
  tab.lose_gpu(missing_for: 1s)
  skip(tab, 2300ms)
  expect color_near(tab, 0.2, y_at(15)).r > unlit.r + 50
  expect has_animals(tab, 0.05, 275)
}

test "the picture comes back if the GPU is lost and found while the tab is hidden" {
  set_time_limit(8m)
  tab = open_ocean(is_drawn: false)
  tab.hide()
  tab.lose_gpu(missing_for: 1s)
  wait(5s)
  tab.show()
  skip(tab, frame)
  expect has_animals(tab, 0.05, 275)
}

test "Pause works while the GPU is away" {
  set_time_limit(8m)
  tab = open_ocean(is_drawn: false)
  tab.lose_gpu(missing_for: 1s)
  tab.click("Pause")
  wait(4s)
  expect clock(tab) == "Day 25, 17:30"
}

test "Rewind works while the GPU is away" {
  set_time_limit(8m)
  tab = open_ocean(is_drawn: false)
  play_until(tab, "Day 25, 19:30")
  tab.lose_gpu(missing_for: 1s)
  expect rewind(tab, 2) == ["Day 25, 19:00", "Day 25, 18:00"]
  skip(tab, 3s)
  expect clock(tab) == "Day 25, 18:00" and has_animals(tab, 0.05, 250)
}

test "nothing that the viewer does is lost, wherever in it the GPU goes" {
  set_time_limit(8m)
  tab = open_ocean(is_drawn: false)
  lost_before = each(0, 2, 4)
  for step in 0..=5 {
    if step == lost_before { tab.lose_gpu(missing_for: 1s) }
    match step {
      0 => tab.click("Pause")
      1 => tab.finger_down(css("canvas"), 0.7 * width, 0.2 * height)
      2 => tab.finger_move(css("canvas"), 0.3 * width, 0.2 * height)
      3 => tab.finger_up()
      4 => for (slider, mark) in [("Moon", "75"), ("Clouds", "5"), ("Cloud's place", "60")] {
        tab.type(slider, mark)
      }
      else => for button in ["Lamp", "Krill"] { tab.click(button) }
    }

    wait(frame)
  }

  wait(3s)
  expect ["Ship", "Moon", "Clouds", "Cloud's place"].map(slider => tab.value(slider))
    == ["30", "75", "5", "60"]
  expect not tab.is_checked("Lamp") and tab.texts(followed_kind()) == ["Krill"]
}
