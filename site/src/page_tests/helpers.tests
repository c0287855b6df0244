// The steps that the page's tests share. A helper for just one subject is in that subject's file.
import test_tabs { BoundingBox, BrowserTab, TestColor, css, open_blank_tab, wait }
import ../picture/layout { y_of_depth }

// ## Opening the page

pub const frame = 100ms

// The picture's size in pixels, until a test resizes the window.
pub const width = 500.0
pub const height = 400.0

// Drawing in software is slow, so the page starts undrawn.
pub fn open_at_frame_rate(per_second: Int) -> BrowserTab {
  tab = open_blank_tab()
  tab.add_gpu()
  tab.resize(500, 500)  // The canvas takes four fifths of a narrow window's height.
  tab.set_frame_rate(per_second)
  tab.visit("/")
  tab.set_gpu_drawing(false)
  wait(200ms)
  tab
}

// A test that doesn't look at the first screen leaves it undrawn.
pub fn open_ocean(is_drawn: Bool = true) -> BrowserTab {
  tab = open_at_frame_rate(10)
  tab.set_gpu_drawing(is_drawn)
  wait(frame)
  tab
}

// The clock shows Day 25, 17:30.
pub fn open_paused() -> BrowserTab {
  tab = open_ocean(is_drawn: false)
  tab.click("Pause")
  wait(frame)
  tab
}

// The picture is 936 by 800 pixels, with the panel beside it.
pub fn open_desktop() -> BrowserTab {
  tab = open_paused()
  tab.resize(1280, 800)
  wait(frame)
  tab
}

// ## Time

pub fn clock(tab: BrowserTab) -> Text {
  [time] = tab.texts(css(".clock")) else panic("there should be one clock")
  time
}

// Lets time pass unseen, which is much quicker, and then draws a frame.
pub fn skip(tab: BrowserTab, time: Duration) {
  tab.set_gpu_drawing(false)
  wait(time + frame)
  tab.set_gpu_drawing(true)
  wait(frame)
}

pub fn play_until(tab: BrowserTab, time: Str, button: Str = "Play") {
  tab.click(button)
  for _ in 0..600 {
    wait(frame)
    if clock(tab) == time { return }
  }

  panic("the clock never showed {time}")
}

// Returns what the clock shows after each press.
pub fn rewind(tab: BrowserTab, presses: Int) -> List<Text> {
  List.filled_by(presses, _ => {
    tab.click("Rewind")
    wait(frame)
    clock(tab)
  })
}

// ## The picture
//
// Unless they're said to be pixels, `x` and `y` run from 0.0 to 1.0.

pub fn y_at(meters: Int) -> F64 { F64(y_of_depth(F32(meters * 10))) }

// The average color along a short level line.
pub fn color_near(tab: BrowserTab, x: F64, y: F64) -> TestColor {
  colors = List.filled_by(8, k => tab.color_at(css("canvas"), x * width + F64(k - 4), y * height))
  TestColor {
    r: colors.sum(color => color.r) / 8,
    g: colors.sum(color => color.g) / 8,
    b: colors.sum(color => color.b) / 8,
  }
}

// The colors down an upright line.
pub fn colors_down(tab: BrowserTab, x: F64, from_y: F64, to_y: F64) -> List<TestColor> {
  rows = ((to_y - from_y) * height).to_int_clamped(0, 1000)
  List.filled_by(rows, row => tab.color_at(css("canvas"), x * width, from_y * height + F64(row)))
}

pub fn brightness(color: TestColor) -> Int { color.r + color.g + color.b }

pub fn has_animals(tab: BrowserTab, x: F64, meters: Int) -> Bool {
  brightness(color_near(tab, x, y_at(meters))) > 300
}

pub fn drag(tab: BrowserTab, from: (F64, F64), to: (F64, F64)) {
  tab.point_at(css("canvas"), from.0 * width, from.1 * height)
  tab.pointer_down()
  tab.point_at(css("canvas"), to.0 * width, to.1 * height)
  tab.pointer_up()
}

// `x` and `y` are pixels.
pub fn hover_picture(tab: BrowserTab, x: F64, y: F64) {
  tab.point_at(css("canvas"), x, y)
  wait(frame)
}

// `x` and `y` are pixels.
pub fn tap_picture(tab: BrowserTab, x: F64, y: F64) {
  tab.point_at(css("canvas"), x, y)
  tab.pointer_down()
  tab.pointer_up()
  wait(frame)
}

// ## The panel

pub fn figure(text: Str) -> Int {
  text.replace(",", "").to_int() else panic("{text} isn't a number")
}

pub fn is_within(percent: Int, found: Int, wanted: Int) -> Bool {
  (found - wanted).abs() * 100 <= wanted * percent
}

pub fn middle_y(box: BoundingBox) -> F64 { box.y + box.height / 2.0 }

// The sky's four sliders, and whether the lamp is on.
pub fn sky_shown(tab: BrowserTab) -> List<Text> {
  ["Moon", "Clouds", "Cloud's place", "Ship"].map(slider => tab.value(slider))
    + ["{tab.is_checked("Lamp")}"]
}

// The five pools, and then their total.
pub fn carbon_shown(tab: BrowserTab) -> List<Int> {
  tab.texts(css(".ledger .units")).map(text => figure(text))
}

// The button of the kind that's followed, if there's one.
pub fn followed_kind() -> Text { css(".kinds [aria-pressed=true]") }

// How far down each dot of the followed animal's track is, in meters.
pub fn track_shown(tab: BrowserTab) -> List<F64> {
  chart = tab.bounding_box(css(".track"))
  tab.bounding_boxes(css(".track circle:not(.meal)"))
    .map(dot => (middle_y(dot) - chart.y) / chart.height * 600.0)
}

// The rows of the seabed's record, which has to be open.
pub fn record_rows(tab: BrowserTab) -> List<Text> { tab.texts(css("tbody tr:has(.sample)")) }

// Opens the seabed's record, reads its rows and closes it.
pub fn record_shown(tab: BrowserTab) -> List<Text> {
  tab.click("Read the seabed")
  rows = record_rows(tab)
  tab.click("Close")
  rows
}

// Carbon comes last in a row, both in the seabed's record and in a fair test's table.
pub fn carbon_in_row(row: Str) -> Int {
  figure(row.cut_last(' ').1 else panic("{row} should have several cells"))
}
