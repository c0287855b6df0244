// The seabed's bands, in the picture, under the pointer and in the record.
import test_tabs { BrowserTab, TestColor, css, wait }
import ../opening
import ../picture/layout { ground_y }
import ../picture/strata
import ../rules/seabed { Seabed }
import ../session { Request, Session }
import ./helpers {
  carbon_in_row, clock, color_near, colors_down, figure, frame, height, hover_picture, open_desktop,
  open_ocean, record_rows, record_shown, skip, width,
}

with test_tabs

// ## In the picture

fn first_pale_row(mud: [TestColor]) -> Int {
  mud.find_where(color => color.g > 120) else panic("there's no pale band")
}

test "the seabed has pale bands between its dark ones" {
  set_time_limit(8m)
  mud = colors_down(open_ocean(), 0.5, 0.82, 0.97)
  pale = first_pale_row(mud)
  expect mud[..pale].count(color => color.g < 70) > 8
  expect mud[pale..].count(color => color.g < 70) > 8
}

fn pale_band_row(tab: BrowserTab) -> Int { first_pale_row(colors_down(tab, 0.2, 0.86, 0.93)) }

test "a band stays where it is at nightfall, and is pressed down by the next day's pellets" {
  set_time_limit(8m)
  tab = open_ocean()
  at_dusk = pale_band_row(tab)
  tab.click("Fast forward")
  skip(tab, 3s)
  expect at_dusk <= pale_band_row(tab) <= at_dusk + 1

  skip(tab, 10s)
  expect pale_band_row(tab) >= at_dusk + 2
}

// ## Pointing at a band

fn band_label(tab: BrowserTab) -> Text {
  [label] = tab.texts(css(".band-label")) else panic("there should be one label")
  label
}

// A label reads "Night 18: bright here", and then gives the band's carbon.
fn carbon_in_label(label: Str) -> Int { figure(label.words().list()[4]) }

test "pointing at a band names its night, and the record lists the same carbon for it" {
  set_time_limit(8m)
  tab = open_ocean()
  mud = colors_down(tab, 0.5, 0.86, 0.92)

  // Nights 17 and 18 were both moonlit, and the later one is on top.
  pale = first_pale_row(mud)
  tab.set_gpu_drawing(false)
  hover_picture(tab, 0.5 * width, 0.86 * height + F64(pale) + 0.5)
  expect tab.texts(css(".band-label b")) == ["Night 18: bright here"]
  carbon = carbon_in_label(band_label(tab))

  expect record_shown(tab).has("18* Bright {carbon.with_commas()}")
}

test "pointing at a band from before the viewer came says that it's estimated" {
  set_time_limit(8m)
  tab = open_ocean(is_drawn: false)
  hover_picture(tab, 0.5 * width, 0.9 * height)
  expect tab.has_text(css(".band-label"), "estimated")
}

test "down through the mud, each label agrees with the table, even on whether it's estimated" {
  set_time_limit(8m)
  tab = open_ocean(is_drawn: false)
  tab.click("Fast forward")
  wait(18s)
  tab.click("Pause")
  rows = record_shown(tab)

  var seen = Set<Text>()
  for step in 0..15 {
    hover_picture(tab, 0.35 * width, F64(ground_y(0.35)) * height + F64(2 + step * 5))
    label = band_label(tab)
    number =
      label.words().list()[1].replace(":", if label.contains("estimated") { "*" } else { "" })
    row = rows.first_where(row => row.starts_with("{number} "))
      else panic("no row matches the label")
    expect label.contains(" {carbon_in_row(row).with_commas()} units")
    seen.add(number)
  }

  expect seen.has("25") and seen.has("24*") and seen.size > 10
}

test "the fresh layer has a label too, which goes when the pointer leaves the picture" {
  set_time_limit(8m)
  tab = open_desktop()
  hover_picture(tab, 490.0, 644.0)
  label = band_label(tab)
  expect label.starts_with("Night 24: dim here") and label.ends_with("(estimated)")
  expect (carbon_in_label(label) - 462_000).abs() < 1000

  tab.hover(css("h1"))
  wait(frame)
  expect tab.count(css(".band-label")) == 0
}

test "on a phone, a label at either edge lies wholly inside the picture" {
  set_time_limit(8m)
  tab = open_desktop()
  tab.resize(360, 640)
  for x in [1.0, 359.0] {
    hover_picture(tab, x, 470.0)
    expect band_label(tab).starts_with("Night 14:") and carbon_in_label(band_label(tab)) == 527_298

    (label, picture) = (tab.bounding_box(css(".band-label")), tab.bounding_box(css("canvas")))
    expect picture.x <= label.x and label.x + label.width <= picture.x + picture.width
    expect picture.y <= label.y and label.y + label.height <= picture.y + picture.height
  }
}

// ## The record

test "nightfall adds a row to the top of the record, and leaves the others as they were" {
  set_time_limit(8m)
  tab = open_ocean(is_drawn: false)
  tab.click("Read the seabed")
  before = record_rows(tab)
  wait(9s)
  after = record_rows(tab)
  expect before[0].starts_with("23*") and after[0].starts_with("24*")
  expect after[1..5] == before[..4]
}

test "the record sorts by carbon either way, and opens again with the newest night first" {
  set_time_limit(8m)
  tab = open_desktop()
  tab.click("Read the seabed")
  tab.click("Carbon")
  rising = record_rows(tab)
  expect rising.size == 23 and rising.map(carbon_in_row) == rising.map(carbon_in_row).sorted()
  expect rising[..2] == ["9* Bright 325,188", "2* Bright 326,951"]
  expect rising[22] == "21* Dark 527,516"

  tab.click("Carbon")
  expect record_rows(tab)[..2] == ["21* Dark 527,516", "14* Dark 527,298"]

  tab.click("Close")
  expect record_shown(tab)[0] == "23* Dark 523,956"
}

test "in the record, a band with more carbon has a taller chip" {
  set_time_limit(8m)
  tab = open_desktop()
  tab.click("Read the seabed")
  chips = tab.bounding_boxes(css(".sample"))
  expect [23, 21, 19, 18].map(night => chips[23 - night].height) == [21.0, 22.0, 20.0, 14.0]
}

// ## A deep seabed
//
// Some 20 bands fill the picture. So by night 53, the 24 that the page opened with have been
// pressed out of sight, and all those that are drawn were buried while it played.

// The next test's steps, frame for frame, without a page.
fn twin_of_53_nights() -> Seabed {
  var twin = Session(1)
  for _ in 0..3 { twin.advance(0.1) }
  for request in [Request.set_cloud_count(0), :set_lamp(false), :set_pace(:fast)] {
    twin.obey(request)
  }

  for _ in 0..22 + 150 * 26 { twin.advance(0.1) }
  for phase in [F32(0), 0.5, 0] {
    twin.obey(:set_phase(phase))
    for _ in 0..150 { twin.advance(0.1) }
  }

  twin.world.ocean.seabed
}

test "with more bands than the picture keeps, each is drawn as deep as the carbon above it says" {
  set_time_limit(80m)
  tab = open_ocean(is_drawn: false)
  tab.type("Clouds", "0")  // With no clouds or lamp, a band is about as thick all the way across.
  tab.click("Lamp")
  tab.click("Fast forward")
  wait(2200ms + 15s * 26)

  // The bands repeat each month, so a picture that was a month behind would look right. These three
  // break the pattern.
  for phase in ["0", "50", "0"] {
    tab.type("Moon", phase)
    wait(15s)
  }

  tab.click("Pause")
  rows = record_shown(tab)
  skip(tab, 1s)

  // It's just nightfall, so nothing lies on the newest band.
  expect clock(tab) == "Day 54, 21:00"
  expect rows.size == 53

  var carbon_above = 0, pale = List<Int>()
  for row in rows[..13] {
    [number, light, carbon] = row.words().list() else panic("a row should have three cells")
    y = F64(ground_y(0.5)) + F64(carbon_above + figure(carbon) / 2) / 256.0 * 0.000006
    carbon_above += figure(carbon)
    green = color_near(tab, 0.5, y).g
    if light == "Dark" { expect green < 85 }
    if light == "Bright" and green > 100 { pale.push(figure(number)) }
  }

  expect pale == [52, 50, 49, 42, 41]

  // The table only gives a band's average thickness, so a twin says how thick it is in each place.
  twin = twin_of_53_nights()
  bands = twin.bands.reversed()
  expect strata.bands_in_sight(twin) <= bands.size - opening.past_nights
  expect rows.map(row => carbon_in_row(row)) == bands.map(band => band.carbon())
  tab.set_gpu_drawing(false)
  for x in [F32(0.17), 0.5, 0.83] {
    var top = ground_y(x)
    for age, band in bands[..13] {
      thickness = strata.height_of(band.thickness, (x * 256).to_int_clamped(0, 255))
      hover_picture(tab, F64(x) * width, F64(top + thickness / 2) * height)
      expect tab.texts(css(".band-label b"))[0].starts_with("Night {53 - age}:")
      top += thickness
    }
  }
}
