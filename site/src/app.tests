import test_tabs { BrowserTab, TestColor, css, wait }
import ./opening
import ./page_tests/helpers {
  brightness, carbon_in_row, carbon_shown, clock, color_near, colors_down, drag, figure,
  followed_kind, frame, has_animals, height, hover_picture, open_ocean, open_paused, play_until,
  record_rows, record_shown, rewind, skip, width, y_at,
}
import ./picture/hunters { Fish }
import ./picture/layout { ground_y }
import ./picture/scene { Scene }
import ./picture/strata
import ./rules/seabed { Band }
import ./session { Request, Session }
import ./world { World }

with test_tabs

test "the copepods glow in a layer, with darker water above and below" {
  set_time_limit(8m)
  tab = open_ocean()
  layer = color_near(tab, 0.05, y_at(280))
  expect layer.g > color_near(tab, 0.05, y_at(190)).g + 40
  expect layer.g > color_near(tab, 0.05, y_at(500)).g + 40
}

// Stray krill are reddish too, but have less green.
fn is_amber(color: TestColor) -> Bool { color.r > 30 and color.r > color.g > color.r * 2 / 3 }

// They're sparse down there, so one line of pixels can miss them all.
fn has_pellets_near_floor(tab: BrowserTab) -> Bool {
  [0.04, 0.05, 0.06].any(x => colors_down(tab, x, y_at(520), y_at(580)).any(is_amber))
}

test "amber pellets fall from the animals toward the floor" {
  set_time_limit(8m)
  tab = open_ocean()
  expect colors_down(tab, 0.05, y_at(390), y_at(450)).any(is_amber)
  expect colors_down(tab, 0.05, y_at(150), y_at(210)).all(color => color.r < 25)
  expect not has_pellets_near_floor(tab)

  skip(tab, 6s)
  expect has_pellets_near_floor(tab)
}

fn first_pale_row(mud: [TestColor]) -> Int {
  mud.find_where(color => color.g > 120) else panic("there's no pale band")
}

test "the seabed has pale bands between its dark ones" {
  set_time_limit(8m)
  mud = colors_down(open_ocean(), 0.5, 0.82, 0.97)
  pale = first_pale_row(mud)
  expect mud[..pale].count(color => color.g < 70) > 8
  expect mud[pale..].count(color => color.g < 70) > 8
}

fn pale_band_row(tab: BrowserTab) -> Int { first_pale_row(colors_down(tab, 0.2, 0.86, 0.93)) }

test "a band stays where it is at nightfall, and is pressed down by the next day's pellets" {
  set_time_limit(8m)
  tab = open_ocean()
  at_dusk = pale_band_row(tab)
  tab.click("Fast forward")
  skip(tab, 3s)
  expect at_dusk <= pale_band_row(tab) <= at_dusk + 1

  skip(tab, 10s)
  expect pale_band_row(tab) >= at_dusk + 2
}

test "the first screen has a low sun on the right, and green algae under the surface" {
  set_time_limit(8m)
  tab = open_ocean()
  expect color_near(tab, 0.937, 0.192).g > 240 and color_near(tab, 0.85, 0.192).g < 220

  // The algae hang in wisps, with blue water between them, and are thin under the cloud at 0.3.
  is_green = [0.15, 0.3].map(
    x => colors_down(tab, x, y_at(25), y_at(60))
      .any(color => color.g > max(color.b + 20, color.r + 60))
  )
  expect is_green == [true, false]
}

test "at night the moon, the clouds, the ship and its lamp show against the dark" {
  set_time_limit(8m)
  tab = open_ocean(is_drawn: false)
  skip(tab, 10s)
  night = brightness(color_near(tab, 0.8, 0.12))
  expect night < 200
  expect brightness(color_near(tab, 0.425, 0.04)) > 550
  expect brightness(color_near(tab, 0.32, 0.11)) > night + 60

  hull = color_near(tab, 0.652, 0.203)
  expect hull.r > hull.b + 30
  expect color_near(tab, 0.675, y_at(30)).r > color_near(tab, 0.9, y_at(10)).r + 80
}

test "the world goes on where it left off after the GPU is lost" {
  set_time_limit(8m)
  tab = open_ocean()
  unlit = color_near(tab, 0.2, y_at(15))
  drag(tab, (0.7, 0.2), (0.2, 0.2))
  wait(frame)
  tab.lose_gpu(missing_for: 1s)
  skip(tab, 2300ms)
  expect color_near(tab, 0.2, y_at(15)).r > unlit.r + 50
  expect has_animals(tab, 0.05, 275)
}

test "the picture comes back if the GPU is lost and found while the tab is hidden" {
  set_time_limit(8m)
  tab = open_ocean(is_drawn: false)
  tab.hide()
  tab.lose_gpu(missing_for: 1s)
  wait(5s)
  tab.show()
  skip(tab, frame)
  expect has_animals(tab, 0.05, 275)
}

test "Pause works while the GPU is away" {
  set_time_limit(8m)
  tab = open_ocean(is_drawn: false)
  tab.lose_gpu(missing_for: 1s)
  tab.click("Pause")
  wait(4s)
  expect clock(tab) == "Day 25, 17:30"
}

test "nothing that the viewer does is lost, wherever in it the GPU goes" {
  set_time_limit(8m)
  tab = open_ocean(is_drawn: false)
  lost_before = each(0, 2, 4)
  for step in 0..=5 {
    if step == lost_before { tab.lose_gpu(missing_for: 1s) }
    match step {
      0 => tab.click("Pause")
      1 => tab.finger_down(css("canvas"), 0.7 * width, 0.2 * height)
      2 => tab.finger_move(css("canvas"), 0.3 * width, 0.2 * height)
      3 => tab.finger_up()
      4 => for (slider, mark) in [("Moon", "75"), ("Clouds", "5"), ("Cloud's place", "60")] {
        tab.type(slider, mark)
      }
      else => for button in ["Lamp", "Krill"] { tab.click(button) }
    }

    wait(frame)
  }

  wait(3s)
  expect ["Ship", "Moon", "Clouds", "Cloud's place"].map(slider => tab.value(slider))
    == ["30", "75", "5", "60"]
  expect not tab.is_checked("Lamp") and tab.texts(followed_kind()) == ["Krill"]
}

test "the ledger's five pools add up to its total, while the animals eat the algae" {
  set_time_limit(8m)
  tab = open_ocean(is_drawn: false)
  expect tab.texts(css(".ledger dt")) == ["Air", "Algae", "Animals", "Pellets", "Sediment", "Total"]
  at_dusk = carbon_shown(tab)
  wait(9s)
  at_night = carbon_shown(tab)

  for pools in [at_dusk, at_night] {
    expect pools[..5].sum() == pools[5] == 1_000_000_000
    expect pools[0] > pools[4] > pools[1] > pools[2] > pools[3] > 0
  }

  expect at_night[1] < at_dusk[1] and at_night[2] > at_dusk[2]
}

test "each row of the ledger shows its own pool" {
  set_time_limit(8m)
  tab = open_paused()
  shown = carbon_shown(tab)

  // The clock only shows tens of minutes, so a copy of the world is run until its air matches.
  var twin = World(1)
  while twin.ocean.air != shown[0] and twin.ocean.minute < opening.minute + 10 { twin.advance(0.1) }

  sea = twin.ocean
  expect shown[..5] == [
    sea.air,
    sea.algae.cells.sum(),
    sea.grazers.sum(animal => animal.gut),
    sea.pellets.sinking.sum(pellet => pellet.carbon),
    sea.seabed.bands.sum(band => band.thickness.sum()) + sea.seabed.fresh.sum(),
  ]
}

test "the clock can be paused, and run fast" {
  set_time_limit(8m)
  tab = open_ocean(is_drawn: false)
  tab.click("Pause")
  wait(2s)
  expect clock(tab) == "Day 25, 17:30"
  expect tab.has_text(css(".caption"), "the ascent begins")

  tab.click("Fast forward")
  wait(2s)
  expect clock(tab) == "Day 25, 20:40"
  expect tab.has_text(css(".caption"), "Moonlight holds them back")
}

test "the heading says how many animals there are" {
  expect test_tabs.open_tab("/").texts(css("hgroup p"))[0].starts_with("100,000 grazers")
}

test "a browser with no GPU is told why there's no ocean" {
  tab = test_tabs.open_tab("/")
  expect tab.has_text(css("[role=alert]"), "WebGPU")
}

test "the depth scale lines up with the water" {
  set_time_limit(8m)
  tab = open_ocean(is_drawn: false)
  expect tab.texts(css(".depth")) == ["100 m", "200 m", "300 m", "400 m", "500 m"]
  mark = tab.bounding_box(css(".depth", text: "300 m"))
  expect (mark.y + mark.height / 2.0 - 0.51 * height).abs() < 1.0
}

test "pointing at a band names its night, and the record lists the same carbon for it" {
  set_time_limit(8m)
  tab = open_ocean()
  mud = colors_down(tab, 0.5, 0.86, 0.92)

  // Nights 17 and 18 were both moonlit, and the later one is on top.
  pale = first_pale_row(mud)
  tab.set_gpu_drawing(false)
  hover_picture(tab, 0.5 * width, 0.86 * height + F64(pale) + 0.5)
  expect tab.texts(css(".band-label b")) == ["Night 18: bright here"]
  carbon = figure(tab.texts(css(".band-label"))[0].words().list()[4])

  expect record_shown(tab).has("18* Bright {carbon.with_commas()}")
}

test "pointing at a band from before the viewer came says that it's estimated" {
  set_time_limit(8m)
  tab = open_ocean(is_drawn: false)
  hover_picture(tab, 0.5 * width, 0.9 * height)
  expect tab.has_text(css(".band-label"), "estimated")
}

test "down through the mud, each label agrees with the table, even on whether it's estimated" {
  set_time_limit(8m)
  tab = open_ocean(is_drawn: false)
  tab.click("Fast forward")
  wait(18s)
  tab.click("Pause")
  rows = record_shown(tab)

  var seen = Set<Text>()
  for step in 0..15 {
    hover_picture(tab, 0.35 * width, F64(ground_y(0.35)) * height + F64(2 + step * 5))
    label = tab.texts(css(".band-label"))[0]
    number =
      label.words().list()[1].replace(":", if label.contains("estimated") { "*" } else { "" })
    row = rows.first_where(row => row.starts_with("{number} "))
      else panic("no row matches the label")
    expect label.contains(" {carbon_in_row(row).with_commas()} units")
    seen.add(number)
  }

  expect seen.has("25") and seen.has("24*") and seen.size > 10
}

test "nightfall adds a row to the top of the record, and leaves the others as they were" {
  set_time_limit(8m)
  tab = open_ocean(is_drawn: false)
  tab.click("Read the seabed")
  before = record_rows(tab)
  wait(9s)
  after = record_rows(tab)
  expect before[0].starts_with("23*") and after[0].starts_with("24*")
  expect after[1..5] == before[..4]
}

// The next test's steps, frame for frame, without a page. The newest band comes first.
fn twin_of_53_nights() -> List<Band> {
  var twin = Session(1)
  for _ in 0..3 { twin.advance(0.1) }
  for request in [Request.set_cloud_count(0), :set_lamp(false), :set_pace(:fast)] {
    twin.obey(request)
  }

  for _ in 0..22 + 150 * 26 { twin.advance(0.1) }
  for phase in [F32(0), 0.5, 0] {
    twin.obey(:set_phase(phase))
    for _ in 0..150 { twin.advance(0.1) }
  }

  twin.world.ocean.seabed.bands.reversed()
}

test "with more bands than the picture keeps, each is drawn as deep as the carbon above it says" {
  set_time_limit(80m)
  tab = open_ocean(is_drawn: false)
  tab.type("Clouds", "0")  // With no clouds or lamp, a band is about as thick all the way across.
  tab.click("Lamp")
  tab.click("Fast forward")
  wait(2200ms + 15s * 26)

  // A month goes evenly into 48 nights, so these three break the pattern.
  for phase in ["0", "50", "0"] {
    tab.type("Moon", phase)
    wait(15s)
  }

  tab.click("Pause")
  rows = record_shown(tab)
  skip(tab, 1s)

  // It's just nightfall, so nothing lies on the newest band.
  expect clock(tab) == "Day 54, 21:00"
  expect rows.size == 53

  var carbon_above = 0, pale = List<Int>()
  for row in rows[..13] {
    [number, light, carbon] = row.words().list() else panic("a row should have three cells")
    y = F64(ground_y(0.5)) + F64(carbon_above + figure(carbon) / 2) / 256.0 * 0.000006
    carbon_above += figure(carbon)
    green = color_near(tab, 0.5, y).g
    if light == "Dark" { expect green < 85 }
    if light == "Bright" and green > 100 { pale.push(figure(number)) }
  }

  expect pale == [52, 50, 49, 42, 41]

  // The table only gives a band's average thickness, so a twin says how thick it is in each place.
  bands = twin_of_53_nights()
  expect rows.map(row => carbon_in_row(row)) == bands.map(band => band.carbon())
  tab.set_gpu_drawing(false)
  for x in [F32(0.17), 0.5, 0.83] {
    var top = ground_y(x)
    for age, band in bands[..13] {
      thickness = strata.height_of(band.thickness, (x * 256).to_int_clamped(0, 255))
      hover_picture(tab, F64(x) * width, F64(top + thickness / 2) * height)
      expect tab.texts(css(".band-label b"))[0].starts_with("Night {53 - age}:")
      top += thickness
    }
  }
}

test "the scenery has silver fish in the light, and jellyfish that glow after dark" {
  set_time_limit(8m)
  tab = open_ocean()
  fish = Fish(2, Scene(opening.first_sky(), 0.2, 1.25, 0)).at.to_f64()
  flank = colors_down(tab, fish.x / 1.25, fish.y - 0.005, fish.y + 0.006).map(brightness)
  expect (flank.max() else 0) > (flank.min() else 0) + 100

  skip(tab, 10s)
  expect color_near(tab, 0.153, 0.635).b > 100 and color_near(tab, 0.25, 0.635).b < 50
}

test "animals that have fed under a cloud are gold, and hungry krill are pink" {
  set_time_limit(8m)
  tab = open_ocean()
  krill = color_near(tab, 0.05, y_at(350))
  expect krill.r > krill.b > krill.g

  skip(tab, 16s)
  fed = color_near(tab, 0.35, y_at(25))
  expect fed.r > fed.g > fed.b
}

// ## Going back an hour

test "Rewind works while the GPU is away" {
  set_time_limit(8m)
  tab = open_ocean(is_drawn: false)
  play_until(tab, "Day 25, 19:30")
  tab.lose_gpu(missing_for: 1s)
  expect rewind(tab, 2) == ["Day 25, 19:00", "Day 25, 18:00"]
  skip(tab, 3s)
  expect clock(tab) == "Day 25, 18:00" and has_animals(tab, 0.05, 250)
}
