// What's drawn in the sky and the water, going by sample pixels.
import test_tabs { BrowserTab, TestColor, css }
import ../opening
import ../picture/hunters { Fish }
import ../picture/scene { Scene }
import ./helpers { brightness, color_near, colors_down, height, open_ocean, skip, y_at }

with test_tabs

// ## The sky and the water

test "the first screen has a low sun on the right, and green algae under the surface" {
  set_time_limit(8m)
  tab = open_ocean()
  expect color_near(tab, 0.937, 0.192).g > 240 and color_near(tab, 0.85, 0.192).g < 220

  // The algae hang in wisps, with blue water between them, and are thin under the cloud at 0.3.
  is_green = [0.15, 0.3].map(
    x => colors_down(tab, x, y_at(25), y_at(60))
      .any(color => color.g > max(color.b + 20, color.r + 60))
  )
  expect is_green == [true, false]
}

test "at night the moon, the clouds, the ship and its lamp show against the dark" {
  set_time_limit(8m)
  tab = open_ocean(is_drawn: false)
  skip(tab, 10s)
  night = brightness(color_near(tab, 0.8, 0.12))
  expect night < 200
  expect brightness(color_near(tab, 0.425, 0.04)) > 550
  expect brightness(color_near(tab, 0.32, 0.11)) > night + 60

  hull = color_near(tab, 0.652, 0.203)
  expect hull.r > hull.b + 30
  expect color_near(tab, 0.675, y_at(30)).r > color_near(tab, 0.9, y_at(10)).r + 80
}

test "the depth scale lines up with the water" {
  set_time_limit(8m)
  tab = open_ocean(is_drawn: false)
  expect tab.texts(css(".depth")) == ["100 m", "200 m", "300 m", "400 m", "500 m"]
  mark = tab.bounding_box(css(".depth", text: "300 m"))
  expect (mark.y + mark.height / 2.0 - 0.51 * height).abs() < 1.0
}

test "the scenery has silver fish in the light, and jellyfish that glow after dark" {
  set_time_limit(8m)
  tab = open_ocean()
  fish = Fish(2, Scene(opening.first_sky(), 0.2, 1.25, 0)).at.to_f64()
  flank = colors_down(tab, fish.x / 1.25, fish.y - 0.005, fish.y + 0.006).map(brightness)
  expect (flank.max() else 0) > (flank.min() else 0) + 100

  skip(tab, 10s)
  expect color_near(tab, 0.153, 0.635).b > 100 and color_near(tab, 0.25, 0.635).b < 50
}

// ## The animals and their pellets

test "the copepods glow in a layer, with darker water above and below" {
  set_time_limit(8m)
  tab = open_ocean()
  layer = color_near(tab, 0.05, y_at(280))
  expect layer.g > color_near(tab, 0.05, y_at(190)).g + 40
  expect layer.g > color_near(tab, 0.05, y_at(500)).g + 40
}

test "animals that have fed under a cloud are gold, and hungry krill are pink" {
  set_time_limit(8m)
  tab = open_ocean()
  krill = color_near(tab, 0.05, y_at(350))
  expect krill.r > krill.b > krill.g

  skip(tab, 16s)
  fed = color_near(tab, 0.35, y_at(25))
  expect fed.r > fed.g > fed.b
}

// Stray krill are reddish too, but have less green.
fn is_amber(color: TestColor) -> Bool { color.r > 30 and color.r > color.g > color.r * 2 / 3 }

// They're sparse down there, so one line of pixels can miss them all.
fn has_pellets_near_floor(tab: BrowserTab) -> Bool {
  [0.04, 0.05, 0.06].any(x => colors_down(tab, x, y_at(520), y_at(580)).any(is_amber))
}

test "amber pellets fall from the animals toward the floor" {
  set_time_limit(8m)
  tab = open_ocean()
  expect colors_down(tab, 0.05, y_at(390), y_at(450)).any(is_amber)
  expect colors_down(tab, 0.05, y_at(150), y_at(210)).all(color => color.r < 25)
  expect not has_pellets_near_floor(tab)

  skip(tab, 6s)
  expect has_pellets_near_floor(tab)
}
