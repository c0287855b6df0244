// Rewind, as a viewer presses it.
import test_tabs { BrowserTab, becomes_true, css, wait }
import ../opening
import ../rules/ocean { Ocean }
import ../tag
import ../world { World }
import ./helpers {
  brightness, carbon_in_row, carbon_shown, clock, color_near, followed_kind, frame, has_animals,
  is_within, middle_y, open_at_frame_rate, open_ocean, play_until, record_shown, rewind, skip,
  sky_shown, track_shown, y_at,
}

with test_tabs

fn is_paused(tab: BrowserTab) -> Bool { tab.attribute("Pause", "aria-pressed") == "true" }

fn expect_no_hour_left(tab: BrowserTab) {
  before = (clock(tab), carbon_shown(tab))
  expect tab.is_disabled("Rewind")
  tab.press_in("Rewind", "enter")
  wait(2 * frame)
  expect (clock(tab), carbon_shown(tab)) == before
}

fn expect_pools(tab: BrowserTab, algae: Int, animals: Int) {
  pools = carbon_shown(tab)
  expect is_within(3, pools[1], algae)
  expect is_within(3, pools[2], animals)
}

// The ocean that stood at 05:00 on day 26, on a page that was left to play. That minute falls
// partway through a frame.
fn ocean_at_five() -> Ocean {
  five = opening.minute + 690
  var twin = World(1)
  while twin.ocean.minute < five - 3 { twin.advance(0.1) }
  var sea = copy twin.ocean
  twin.advance(0.1)
  while sea.minute < five { sea.step(twin.sky.lighting()) }
  sea
}

// ## Which hour it goes back to

test "Rewind is dimmed as the page opens, and later goes back to the first hour and pauses" {
  set_time_limit(8m)
  tab = open_ocean(is_drawn: false)
  expect tab.is_disabled("Rewind")
  tab.press_in("Rewind", "enter")
  wait(1s)
  expect not is_paused(tab) and clock(tab) == "Day 25, 18:00" and tab.is_disabled("Rewind")

  play_until(tab, "Day 25, 18:40")
  expect rewind(tab, 1) == ["Day 25, 18:00"] and is_paused(tab)
  expect_pools(tab, 1_402_000, 117_000)
  expect_no_hour_left(tab)
}

test "Rewind has the latest six hours on fast forward too" {
  set_time_limit(8m)
  tab = open_ocean(is_drawn: false)
  play_until(tab, "Day 26, 09:30", button: "Fast forward")
  expect rewind(tab, 6) == List.filled_by(6, count => "Day 26, 0{9 - count}:00")
  expect_pools(tab, 988_000, 416_000)
  expect_no_hour_left(tab)
}

test "Rewind works from the keyboard, keeps the focus once it's dimmed, and fits a phone" {
  set_time_limit(8m)
  tab = open_ocean(is_drawn: false)
  tab.resize(390, 800)
  play_until(tab, "Day 25, 19:30")
  tab.focus("run a fair test")
  tab.press("tab")
  for _ in 0..2 { tab.press("enter") }  // Both come before the next frame.
  wait(frame)
  expect clock(tab) == "Day 25, 18:00" and tab.is_disabled("Rewind") and tab.is_focused("Rewind")
  expect not tab.overflows_horizontally(css("html"))

  (button, pause) = (tab.bounding_box("Rewind"), tab.bounding_box("Pause"))
  expect (middle_y(button) - middle_y(pause)).abs() < 1.0
  expect 0.0 <= pause.x - button.x - button.width < 16.0
}

// ## What comes back

test "Rewind brings the dawn back in the picture, and the same hour comes back the same" {
  set_time_limit(12m)
  tab = open_ocean(is_drawn: false)
  play_until(tab, "Day 26, 07:30")
  expect rewind(tab, 1) == ["Day 26, 07:00"]
  expect_pools(tab, 985_000, 359_000)
  skip(tab, frame)
  (shallow_by_day, deep_by_day) = (color_near(tab, 0.1, y_at(110)), color_near(tab, 0.1, y_at(300)))

  expect rewind(tab, 2) == ["Day 26, 06:00", "Day 26, 05:00"]
  expect_pools(tab, 957_000, 433_000)
  expect has_animals(tab, 0.1, 110) and not has_animals(tab, 0.1, 300)
  expect brightness(deep_by_day) > 300
  expect color_near(tab, 0.1, y_at(110)).r > shallow_by_day.r + 60  // Sunlit water has little red.

  (at_five, sea) = (carbon_shown(tab), ocean_at_five())
  expect at_five[..5]
    == [sea.air, sea.algae.carbon(), sea.in_guts, sea.pellets.carbon(), sea.seabed.carbon]

  tab.set_gpu_drawing(false)
  play_until(tab, "Day 26, 06:30")
  expect rewind(tab, 2) == ["Day 26, 06:00", "Day 26, 05:00"] and carbon_shown(tab) == at_five
  expect rewind(tab, 3) == ["Day 26, 04:00", "Day 26, 03:00", "Day 26, 02:00"]
  expect_no_hour_left(tab)
}

test "after Rewind the night goes on under a new sky, and going back again restores the old one" {
  set_time_limit(8m)
  tab = open_ocean(is_drawn: false)
  play_until(tab, "Day 26, 00:30")
  expect rewind(tab, 2) == ["Day 26, 00:00", "Day 25, 23:00"]
  at_eleven = sky_shown(tab)
  expect at_eleven == ["44", "2", "33", "67", "true"]

  tab.type("Moon", "0")
  tab.click("Lamp")
  play_until(tab, "Day 26, 02:30")
  expect rewind(tab, 1) == ["Day 26, 02:00"] and not tab.is_checked("Lamp")
  expect_pools(tab, 792_000, 631_000)

  for (slider, mark) in [("Clouds", "5"), ("Cloud's place", "60"), ("Ship", "20")] {
    tab.type(slider, mark)
  }

  expect rewind(tab, 3).last() == "Day 25, 23:00" and sky_shown(tab) == at_eleven

  // The same hours, under a sky that's left alone.
  play_until(tab, "Day 26, 02:30")
  _ = rewind(tab, 1)
  expect_pools(tab, 1_023_000, 409_000)
}

test "after Rewind the same krill is followed, and its track ends before the dive" {
  set_time_limit(8m)
  tab = open_ocean(is_drawn: false)
  play_until(tab, "Day 26, 03:30")
  tab.click("Krill")
  play_until(tab, "Day 26, 07:30")
  whole = track_shown(tab)
  expect whole.size == 13 and whole[12] > 300.0

  _ = rewind(tab, 3)
  sea = ocean_at_five()
  krill = sea.grazers[tag.Tag.any(:krill, sea)?.index else panic("there should be a krill")]
  expect tab.texts(followed_kind()) == ["Krill"]
  expect tab.texts(css(".animal-choice b"))[0] == "{krill.gut} of 16"

  // Its dots are from 03:30, and then every twenty minutes from 03:40 until 05:00.
  track = track_shown(tab)
  expect track.size == 6 and track[..5] == whole[..5]
  expect (track[5] - F64(krill.at.depth) / 10.0).abs() < 1.0 and track[5] < 200.0
}

// ## Stopping at 21:00

test "Rewind stops at nightfall and says why, and the seabed's record stays as it was" {
  set_time_limit(8m)
  tab = open_ocean(is_drawn: false)
  play_until(tab, "Day 25, 22:30")
  rows = record_shown(tab)
  expect tab.attribute("Rewind", "data-tip") == "Rewind"

  expect rewind(tab, 2) == ["Day 25, 22:00", "Day 25, 21:00"]
  expect_no_hour_left(tab)
  expect tab.attribute("Rewind", "data-tip") == "Rewind stops at 21:00, when a band is buried"
  expect rows[0].starts_with("24*") and record_shown(tab) == rows
}

fn open_playing(rate: Int, speed: Str) -> BrowserTab {
  tab = open_at_frame_rate(rate)
  tab.click(speed)
  tab
}

test "on a fresh page, Rewind goes back in the last frames of 20:50, and is dimmed in the next" {
  set_time_limit(12m)
  rate = each(60, 30)
  (speed, nearly_nine) = each(("Play", 8520ms), ("Fast forward", 2110ms))
  var tab = open_playing(rate, speed), frames_later = 0, last_shown = ""
  wait(nearly_nine)
  while clock(tab) < "Day 25, 21:00" {
    last_shown = clock(tab)
    expect rewind(tab, 1) == ["Day 25, 20:00"] and is_paused(tab)
    expect record_shown(tab)[0] == "23* Dark 523,956"
    tab.close()

    tab = open_playing(rate, speed)
    frames_later += 1
    wait(nearly_nine + 1s / rate * frames_later)
  }

  expect last_shown == "Day 25, 20:50"
    and clock(tab) == "Day 25, 21:00"
    and tab.is_disabled("Rewind")
  tab.press_in("Rewind", "enter")
  expect becomes_true(2s, () => clock(tab) == "Day 25, 21:30")
  tab.click("Pause")
  buried = record_shown(tab)
  expect buried[0].starts_with("24*")
  expect (carbon_in_row(buried[0]) - 477_000).abs() < 5000
  expect rewind(tab, 1) == ["Day 25, 21:00"] and record_shown(tab) == buried
}

// ## Saying why it stops

const reason = "Rewind stops at 21:00, when a band is buried."

// Where each of the panel's controls is, measured from the clock so that scrolling doesn't count.
fn control_places(tab: BrowserTab) -> List<(F64, F64)> {
  top = tab.bounding_box(css(".clock")).y
  tab.bounding_boxes(css("aside :is(button, input, select)")).map(box => (box.x, box.y - top))
}

test "a press back to 21:00 says why Rewind stops, by mouse, key or finger, until Play" {
  set_time_limit(8m)
  (way, wide) = each(("click", 1280), ("enter", 1280), ("tap", 390))
  tab = open_ocean(is_drawn: false)
  play_until(tab, "Day 25, 21:30")
  tab.resize(wide, 800)
  places = control_places(tab)
  match way {
    "click" => {
      tab.click("Rewind")
      tab.hover(css("h1"))
    }
    "enter" => tab.press_in("Rewind", "enter")
    else => tab.tap("Rewind")
  }

  wait(frame)
  expect clock(tab) == "Day 25, 21:00" and tab.is_visible(reason)
  (time, why) = (tab.bounding_box(css(".clock")), tab.bounding_box(css(".caption", text: reason)))
  expect why.x == time.x and 0.0 <= why.y - time.y - time.height < 16.0
  expect why.y + why.height <= 800.0 and control_places(tab) == places

  tab.click("Play")
  wait(frame)
  expect clock(tab) == "Day 25, 21:00" and not tab.is_visible(reason)
}

// A tooltip counts too, since the pointer may be resting on the button.
fn expect_reason_only_when_due(tab: BrowserTab) {
  is_due = is_paused(tab) and clock(tab).ends_with("21:00")
  expect tab.is_visible(reason) == is_due
  expect is_due or tab.attribute("Rewind", "data-tip") == "Rewind"
}

test "the reason shows just when it's paused at 21:00, whatever led there and on any day" {
  set_time_limit(12m)
  tab = open_ocean(is_drawn: false)
  var times_shown = 0
  for (button, until) in [
    ("Play", "Day 25, 18:40"),
    ("Rewind", "Day 25, 18:00"),
    ("Play", "Day 25, 22:00"),
    ("Rewind", "Day 25, 21:00"),
    ("Fast forward", "Day 26, 09:00"),
    ("Pause", "Day 26, 09:00"),
    ("Fast forward", "Day 26, 20:00"),
    ("Play", "Day 26, 20:50"),
    ("Pause", "Day 26, 20:50"),
    ("Play", "Day 26, 21:00"),
    ("Pause", "Day 26, 21:00"),
    ("Play", "Day 26, 21:10"),
    ("Pause", "Day 26, 21:10"),
  ] {
    tab.click(button)
    expect becomes_true(10s, () => {
      expect_reason_only_when_due(tab)
      clock(tab) == until
    })

    if button is "Pause" | "Rewind" {
      wait(frame)
      expect_reason_only_when_due(tab)
      if tab.is_visible(reason) { times_shown += 1 }
    }
  }

  expect times_shown == 2
}

test "no control moves when the reason goes, however many lines the caption takes" {
  set_time_limit(8m)
  tab = open_ocean(is_drawn: false)
  play_until(tab, "Day 25, 21:10")
  for wide in [200, 280, 360, 736, 737] {
    tab.resize(wide, 500)
    _ = rewind(tab, 1)
    places = control_places(tab)
    expect tab.is_visible(reason)
    play_until(tab, "Day 25, 21:10")
    expect control_places(tab) == places
  }
}
