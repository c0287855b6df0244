// The fair test, as a class sets it up, runs it and reads its result.
import test_tabs { BoundingBox, BrowserTab, becomes_true, css, wait }
import ../picture/layout { y_of_altitude }
import ./helpers {
  carbon_in_row, carbon_shown, clock, drag, figure, frame, is_within, middle_y, open_desktop,
  open_ocean, open_paused, play_until, record_shown, rewind, sky_shown,
}

with test_tabs

fn choose(tab: BrowserTab, side: Str, moon: Str, clouds: Int, is_lamp_lit: Bool) {
  tab.type("{side}'s moon", moon)
  tab.type("{side}'s clouds", "{clouds}")
  if tab.is_checked("{side}'s lamp") != is_lamp_lit { tab.click("{side}'s lamp") }
}

fn wait_for_test(tab: BrowserTab, number: Int) {
  expect becomes_true(10s, () => tab.is_visible("Test {number} is finished."))
}

fn run_test(tab: BrowserTab, number: Int) {
  tab.click("Run")
  wait_for_test(tab, number)
}

fn result_rows(tab: BrowserTab) -> List<Text> { tab.texts(css(".results tbody tr")) }

// ## Setting one up

test "a fair test first offers a new moon against a full one, and names what differs" {
  set_time_limit(8m)
  tab = open_paused()
  expect ["A's moon", "A's clouds", "B's moon", "B's clouds", "Nights to run"].map(
    it => tab.value(it)
  ) == ["new_moon", "0", "full_moon", "0", "2"]
  expect not tab.is_checked("A's lamp") and not tab.is_checked("B's lamp")
  expect tab.texts(css(".fairness:not(.unfair)")) == ["Only the moon differs."]

  choose(tab, "A", "Full moon", 0, false)
  expect tab.texts(css(".fairness:not(.unfair)")) == ["Nothing differs between the sides."]

  choose(tab, "A", "New moon", 0, false)
  choose(tab, "B", "Full moon", 0, true)
  expect tab.texts(css(".unfair")) == ["This test isn't fair, since the moon and the lamp differ."]
  tab.type("Nights to run", "1 night")
  run_test(tab, 1)
}

test "a fair test works from the keyboard alone, and fits a phone" {
  set_time_limit(12m)
  tab = open_paused()
  tab.resize(390, 800)
  tab.press_in("run a fair test", "enter")
  for (control, keys) in [
    ("A's moon", "down down"),
    ("A's clouds", ""),
    ("A's lamp", "space"),
    ("B's moon", "down"),
    ("B's clouds", "down"),
    ("B's lamp", ""),
    ("Nights to run", "up"),
    ("Run", "enter"),
  ] {
    tab.press("tab")
    expect tab.is_focused(control)
    for key in keys.words() { tab.press(key) }
  }

  wait(2 * frame)
  for key in ["tab", "enter"] { tab.press(key) }
  expect tab.is_visible("The test was canceled.") and tab.is_focused("Cancel")

  tab.press("shift+tab")
  for number in 1..=2 {
    tab.press("enter")
    wait_for_test(tab, number)
    expect tab.is_focused("Run")
  }

  for key in ["tab", "tab", "left"] { tab.press(key) }
  expect tab.texts(css("[role=tab][aria-selected=true]")) == ["Test 1"]
  expect tab.texts(css(".settings p"))[..2]
    == ["A: Full moon, 0 clouds, lamp on", "B: Last quarter, 1 cloud, lamp off"]
  for key in ["tab", "enter"] { tab.press(key) }
  expect tab.downloads().size == 1

  // "Very bright" is the widest word that the table can have.
  expect result_rows(tab)[0].starts_with("A 25 Very bright")
  for box in ["html", ".fair-test", ".results .data-table"] {
    expect not tab.overflows_horizontally(css(box))
  }
}

// ## Running it

// All that the panel and the seabed's record say about the ocean on the screen.
fn ocean_shown(tab: BrowserTab) -> List<Text> {
  rows = record_shown(tab)
  tab.click("Pause")  // This has the panel made afresh.
  wait(frame)
  rows + tab.texts(css(".clock, .controls > span, .ledger .units, .animal-choice")) + sky_shown(tab)
}

test "a test shows its progress, runs alone, and leaves the ocean as it was, finished or not" {
  set_time_limit(8m)
  tab = open_paused()
  before = ocean_shown(tab)
  expect tab.is_disabled("Cancel")
  tab.click("Run")
  wait(3 * frame)
  expect tab.is_disabled("Run")
    and 0 < figure(tab.attribute(css("progress"), "value") else "") < 100

  tab.click("Cancel")
  wait(2s)
  expect tab.is_visible("The test was canceled.") and tab.count(css("progress")) == 0
  expect ocean_shown(tab) == before

  // Both presses come before the next frame.
  tab.type("Nights to run", "1 night")
  tab.double_click("Run")
  wait_for_test(tab, 1)
  wait(2s)
  expect tab.is_visible("Test 1 is finished.") and ocean_shown(tab) == before
}

fn start_twins(tab: BrowserTab) {
  for side in ["A", "B"] { choose(tab, side, "Full moon", 6, true) }
  tab.type("Nights to run", "4 nights")
  tab.click("Run")
}

test "two sides with the same sky agree to the last unit, whatever the viewer does meanwhile" {
  set_time_limit(20m)
  (fresh, tab) = (open_paused(), open_paused())
  expect carbon_shown(fresh) == carbon_shown(tab)  // They were paused at the same minute.
  start_twins(tab)
  tab.click("Fast forward")
  drag(tab, (0.7, 0.2), (0.3, 0.2))
  wait(frame)
  drag(tab, (0.108, 0.137), (0.5, F64(y_of_altitude(1))))
  tab.type("Clouds", "0")
  wait(2 * frame)

  // The controls have all answered, and the test is still running.
  expect tab.texts(css(".controls > span")) == ["First quarter", "0 clouds"]
  expect tab.value("Ship") == "30" and clock(tab) == "Day 25, 18:00"
  expect tab.is_visible("Running…")

  wait_for_test(tab, 1)
  rows = result_rows(tab)
  expect tab.texts(css(".results h3")) == ["A and B buried about the same amount of carbon."]
  for night, carbon in [362_000, 194_000, 156_000, 147_000] {
    expect rows[night].replace("A ", "B ") == rows[4 + night]
    expect is_within(2, carbon_in_row(rows[night]), carbon)
  }

  tab.close()
  start_twins(fresh)
  wait_for_test(fresh, 1)
  expect result_rows(fresh) == rows
}

test "a test starts from the ocean as it stands, and leaves out a night that's under way" {
  set_time_limit(8m)
  tab = open_ocean(is_drawn: false)
  tab.type("Nights to run", "1 night")
  for number, (time, night) in [("Day 25, 20:00", 25), ("Day 25, 23:00", 26)] {
    tab.click("Fast forward")
    expect becomes_true(3s, () => tab.is_visible(time))
    tab.click("Pause")
    run_test(tab, number + 1)
    expect tab.is_visible(time)
    expect result_rows(tab).map(row => row[..4]) == ["A {night}", "B {night}"]
  }
}

test "a fair test starts from the hour that Rewind went back to, and later presses don't reach it" {
  set_time_limit(20m)
  tab = open_ocean(is_drawn: false)
  play_until(tab, "Day 26, 07:30")
  _ = rewind(tab, 1)
  run_test(tab, 1)
  undisturbed = tab.texts(css("[role=tabpanel]"))
  expect result_rows(tab).map(row => row[..4]) == ["A 26", "A 27", "B 26", "B 27"]
  expect read_line(tab, "a")[0].0 == 7 - 24

  // The first press comes in the same frame as Run.
  tab.click("Run")
  expect rewind(tab, 2) == ["Day 26, 06:00", "Day 26, 05:00"] and tab.is_visible("Running…")
  wait_for_test(tab, 2)
  expect clock(tab) == "Day 26, 05:00"
  expect tab.texts(css("[role=tab][aria-selected=true]")) == ["Test 2"]
  expect tab.texts(css("[role=tabpanel]")) == undisturbed

  tab.click("Test 1")
  expect tab.texts(css("[role=tabpanel]")) == undisturbed
}

// ## Its result

// Carbon has to be within 2%, and depths within 2 m.
fn expect_rows(tab: BrowserTab, wanted: [(Str, Int, Int, Int)]) {
  rows = result_rows(tab)
  expect rows.size == wanted.size
  for index, (start, algae, meters, carbon) in wanted {
    expect rows[index].starts_with("{start} ")
    [shown_algae, shown_meters, "m", shown_carbon] =
      rows[index][start.size..].words().list() else panic("a row should end with three figures")
    expect is_within(2, figure(shown_algae), algae)
    expect (figure(shown_meters) - meters).abs() <= 2
    expect is_within(2, figure(shown_carbon), carbon)
  }
}

fn percent_less(tab: BrowserTab) -> Int {
  ["B", "buried", percent, "less", "carbon", "than", "A."] =
    tab.texts(css(".results h3"))[0].words().list() else panic("B should have buried less")
  figure(percent.replace("%", ""))
}

// The rows on the page, as the download should have them.
fn as_lines(rows: [Text], number: Int, a: Str, b: Str) -> List<Text> {
  rows.map(row => {
    figures = row[2..].replace(",", "").replace(" m ", " ").replace(" ", ",")
    "{number},{row[..1]},{if row.starts_with("A") { a } else { b }},{figures}"
  })
}

test "finished tests are numbered, reopen as they were, and download as they're shown" {
  set_time_limit(12m)
  tab = open_paused()
  expect not tab.is_visible("Download")
  run_test(tab, 1)
  expect_rows(tab, [
    ("A 25 Dark", 1_131_000, 54, 518_000),
    ("A 26 Dark", 1_332_000, 54, 611_000),
    ("B 25 Bright", 1_221_000, 94, 247_000),
    ("B 26 Bright", 1_436_000, 95, 278_000),
  ])
  expect (percent_less(tab) - 54).abs() <= 2
  expect tab.texts(css(".settings p")) == [
    "A: New moon, 0 clouds, lamp off",
    "B: Full moon, 0 clouds, lamp off",
    "Both ran for 2 nights. Only the moon differs.",
  ]
  (first, first_rows) = (tab.texts(css("[role=tabpanel]")), result_rows(tab))

  tab.click("Run")
  wait(2 * frame)
  tab.click("Cancel")

  // What's chosen once a test has begun is no part of it.
  choose(tab, "B", "New moon", 0, true)
  tab.click("Run")
  choose(tab, "B", "Last quarter", 3, false)
  wait_for_test(tab, 2)
  expect tab.texts(css("[role=tab]")) == ["Test 1", "Test 2"]
  expect tab.texts(css(".settings p"))[1] == "B: New moon, 0 clouds, lamp on"
  expect (percent_less(tab) - 20).abs() <= 2
  second_rows = result_rows(tab)
  expect second_rows[..2] == first_rows[..2]

  tab.click("Test 1")
  expect tab.texts(css("[role=tabpanel]")) == first

  tab.click("Download")
  [file] = tab.downloads() else panic("there should be one file")
  lines = file.text().lines().map(line => copy line)
  expect lines
    == ["test,side,moon,clouds,lamp,night,light,algae,depth_m,carbon"]
      + as_lines(first_rows, 1, "New moon,0,off", "Full moon,0,off")
      + as_lines(second_rows, 2, "New moon,0,off", "New moon,0,on")
  expect lines[1].starts_with("1,A,New moon,0,off,25,Dark,")
  expect lines[8].starts_with("2,B,New moon,0,on,26,Dim,")
}

fn middle_x(box: BoundingBox) -> F64 { box.x + box.width / 2.0 }

// A line of the chart, as a viewer would read it off the scales. Each point is how many hours it
// is after the first midnight, and how many meters down.
fn read_line(tab: BrowserTab, side: Str) -> List<(Int, Int)> {
  chart = tab.bounding_box(css(".depth-chart > svg"))
  zoom = chart.width / 300.0
  [midnight, next_midnight] = tab.bounding_boxes(css(".hour", text: "0")).map(middle_x)
    else panic("two nights have two midnights")
  [surface, hundred, ..] =
    tab.bounding_boxes(css(".meters")).map(middle_y) else panic("the depths should be labeled")
  expect tab.texts(css(".meters"))[..2] == ["0", "100"] and hundred > surface

  points = tab.attribute(css("polyline.side-{side}"), "points") else ""
  points.words().list().map(point => {
    [x, y] = point.split(',').list().filter_map(part => part.to_float())
      else panic("{point} isn't a point")
    hours = (chart.x + x * zoom - midnight) / (next_midnight - midnight) * 24.0
    meters = (chart.y + y * zoom - surface) / (hundred - surface) * 100.0
    (hours.round().to_int_clamped(-999, 999), meters.round().to_int_clamped(-999, 999))
  })
}

test "a result's chart and bands show the same figures as its table" {
  set_time_limit(8m)
  tab = open_paused()
  run_test(tab, 1)
  rows = result_rows(tab).map(row => row.words().list().map(word => copy word))

  for index, side in ["a", "b"] {
    line = read_line(tab, side)
    expect line.map(point => point.0) == List.filled_by(52, k => k - 6)  // From 18:00 until 21:00.
    for night in 0..2 {
      (at_midnight, at_noon) = (line[6 + 24 * night].1, line[18 + 24 * night].1)
      expect (at_midnight - figure(rows[2 * index + night][4])).abs() <= 2
      expect at_midnight < 100 and at_noon > 300
    }
  }

  // Each night is shaded and named around its midnight.
  expect tab.texts(css(".depth-chart .night")) == ["Night 25", "Night 26"]
  for night, label in tab.bounding_boxes(css(".hour", text: "0")) {
    for part in [".depth-chart rect", ".depth-chart .night"] {
      expect (middle_x(tab.bounding_boxes(css(part))[night]) - middle_x(label)).abs() < 1.0
    }
  }

  expect tab.texts(css(".axis")) == ["Depth (m)", "Hour of the day"]

  // The bands stand side by side on one floor, with the newest on top, and share a scale.
  [a_26, a_25, b_26, b_25] = tab.bounding_boxes(css(".band")) else panic("there are four bands")
  expect a_26.y < a_25.y and b_26.y < b_25.y and a_25.x + a_25.width < b_25.x
  expect (a_25.y + a_25.height - b_25.y - b_25.height).abs() < 0.1
  for index, band in [a_25, a_26, b_25, b_26] {
    share = F64(figure(rows[index][6])) / F64(figure(rows[0][6]))
    expect (band.height - a_25.height * share).abs() < 0.1
  }

  // These are the seabed's colors for starlight, and for a full moon's average light of 2,650.
  (dark, pale) = (css(".pile-a .band:first-child"), css(".pile-b .band:first-child"))
  expect (tab.attribute(dark, "style") else "").contains("rgb(65, 57, 77)")
  expect (tab.attribute(pale, "style") else "").contains("rgb(206, 192, 171)")
}

test "a short test's chart is labeled every six hours, and a long one's every twelve" {
  set_time_limit(12m)
  tab = open_desktop()
  for index, (nights, percent, hours) in [
    ("1 night", 52, "18 0 6 12 18"),
    ("3 nights", 54, "0 12 0 12 0 12"),
  ] {
    tab.type("Nights to run", nights)
    run_test(tab, index + 1)
    expect tab.texts(css(".results h3")) == ["B buried {percent}% less carbon than A."]
    expect tab.texts(css(".hour")).join(" ") == hours
  }
}
