// Following one animal: choosing it, its ring and track, and the lens that magnifies it.
import test_tabs { BrowserTab, css, wait }
import ./helpers {
  colors_down, figure, followed_kind, frame, height, open_desktop, open_ocean, play_until, skip,
  tap_picture, track_shown, width, y_at,
}

with test_tabs

test "a tap in the water follows the nearest animal, and its button lets it go" {
  set_time_limit(8m)
  tab = open_ocean(is_drawn: false)
  expect tab.texts(followed_kind()) == ["Copepod"]

  // Krill are the easiest to see, so they stay deepest, and the deepest of them are well fed.
  tap_picture(tab, 0.1 * width, 0.78 * height)
  expect tab.texts(followed_kind()) == ["Krill"]
  [gut, goal, if_starving, if_full] = tab.texts(css(".animal-choice b"))
      .map(text => figure(text.cut(' ').0))
    else panic("a figure is missing")
  expect 4 < gut < 16
  expect 300 < if_starving < goal < if_full < 450

  tab.click("Krill")
  wait(frame)
  expect tab.texts(followed_kind()) == [] and tab.is_visible("Choose a kind, or tap the water.")
}

test "a ring marks the followed animal in the water" {
  set_time_limit(8m)
  tab = open_ocean()
  expect not colors_down(tab, 0.1, y_at(235), y_at(295)).any(color => color.r > 200)

  tap_picture(tab, 0.1 * width, y_at(270) * height)
  expect colors_down(tab, 0.1, y_at(235), y_at(295)).any(color => color.r > 200)
}

test "the followed animal's track climbs through the dusk" {
  set_time_limit(8m)
  tab = open_ocean(is_drawn: false)
  wait(8s)
  fixes = tab.bounding_boxes(css(".track circle:not(.meal)"))
  expect fixes.size == 11
  expect fixes[10].x > fixes[0].x and fixes[10].y < fixes[0].y - 10.0
}

test "the lens shows the followed animal with its golden meal, and goes when it's let go" {
  set_time_limit(8m)
  tab = open_ocean()
  tap_picture(tab, 0.1 * width, 0.78 * height)
  krill = colors_down(tab, 0.885, 0.325, 0.365)
  expect krill.any(color => color.r > 200 and color.g > 170 and color.b < 150)
  expect krill.any(color => color.r > color.g + 70 and color.b > color.g)

  tab.click("Krill")
  wait(frame)
  expect colors_down(tab, 0.885, 0.325, 0.365).all(color => color.r < color.b)
}

// ## Tapping the lens

fn open_desktop_at(time: Str) -> BrowserTab {
  tab = open_desktop()
  play_until(tab, time)
  tab.click("Pause")
  wait(frame)
  tab
}

// The kind that's followed, what it holds and picks, and its track. Depths are kept in tenths of a
// meter, and any finer digits only show how far the page has scrolled.
fn animal_shown(tab: BrowserTab) -> (List<Text>, List<Text>) {
  track = track_shown(tab).map(meters => meters.to_fixed(1))
  (tab.texts(css(".kinds [aria-pressed=true], .animal-choice b")), track)
}

test "at midnight a tap inside the lens's rim keeps its copepod, and one outside follows a krill" {
  set_time_limit(8m)
  tab = open_desktop_at("Day 26, 00:00")
  copepod = animal_shown(tab)
  expect copepod.0[0] == "Copepod" and (figure(copepod.0[2].cut(' ').0) - 52).abs() <= 2
  expect copepod.1.size == 21
  for x in [832.0, 750.0] {
    tap_picture(tab, x, 532.0)
    expect animal_shown(tab) == copepod
  }

  tap_picture(tab, 730.0, 532.0)
  expect animal_shown(tab).0[0] == "Krill" and track_shown(tab).size == 1
}

test "at noon the lens has risen, and a tap follows an animal where it was, or once it has gone" {
  set_time_limit(8m)
  tab = open_desktop_at("Day 26, 12:00")
  copepod = animal_shown(tab)
  tap_picture(tab, 832.0, 276.0)
  expect animal_shown(tab) == copepod

  tap_picture(tab, 832.0, 532.0)
  expect animal_shown(tab).0[0] == "Krill"

  tab.click("Krill")
  wait(frame)
  expect tab.is_visible("Choose a kind, or tap the water.")
  tap_picture(tab, 832.0, 276.0)
  expect track_shown(tab).size == 1
}

// The first and last rows of a column that the lens makes redder, which are its brass rim.
fn find_rim(tab: BrowserTab, x: F64) -> (F64, F64) {
  [without, with_lens] = List.filled_by(2, _ => {
    tab.click("Copepod")
    skip(tab, 0s)
    tab.set_gpu_drawing(false)
    List.filled_by(230, row => tab.color_at(css("canvas"), x, F64(90 + row)).r)
  }) else panic("there are two pictures")

  rows = List.filled_by(230, row => row).filter(row => with_lens[row] > without[row] + 30)
  [top, .., bottom] = rows else panic("there's no lens")
  (F64(90 + top), F64(90 + bottom))
}

test "wherever the lens is drawn, a tap just inside its rim keeps the animal, and not one outside" {
  set_time_limit(12m)
  tab = open_ocean(is_drawn: false)
  (wide, x) = each((500, 470.0), (240, 210.0))
  tab.resize(wide, 500)

  // It sinks through the dusk, so it's somewhere else at each of these times.
  for time in ["17:40", "18:00", "18:20", "19:00"] {
    play_until(tab, "Day 25, {time}")
    tab.click("Pause")
    (top, bottom) = find_rim(tab, x)
    for (inside, outside) in [(top + 3.0, top - 2.0), (bottom - 2.0, bottom + 3.0)] {
      before = animal_shown(tab)
      tap_picture(tab, x, inside)
      expect animal_shown(tab) == before
      tap_picture(tab, x, outside)
      expect animal_shown(tab) != before

      // In empty water, the next tap could find this same animal.
      for button in [followed_kind(), "Copepod"] {
        tab.click(button)
        wait(frame)
      }
    }
  }
}
