import test_tabs { BrowserTab, TestColor, css, open_blank_tab, wait }
import ./picture/layout { y_of_depth }

with test_tabs

const width = 500.0
const height = 400.0

fn open_ocean() -> BrowserTab {
  tab = open_blank_tab()
  tab.add_gpu()
  tab.resize(500, 400)
  tab.set_frame_rate(10)
  tab.visit("/")
  wait(300ms)
  tab
}

// The average color along a short level line. `x` and `y` run from 0.0 to 1.0.
fn color_near(tab: BrowserTab, x: F64, y: F64) -> TestColor {
  colors = List.filled_by(8, k => tab.color_at(css("canvas"), x * width + F64(k - 4), y * height))
  TestColor {
    r: colors.sum(color => color.r) / 8,
    g: colors.sum(color => color.g) / 8,
    b: colors.sum(color => color.b) / 8,
  }
}

fn y_at(meters: Int) -> F64 { F64(y_of_depth(F32(meters * 10))) }

test "the copepods glow in a layer, with darker water above and below" {
  set_time_limit(120s)
  tab = open_ocean()
  layer = color_near(tab, 0.05, y_at(280))
  expect layer.g > color_near(tab, 0.05, y_at(190)).g + 40
  expect layer.g > color_near(tab, 0.05, y_at(500)).g + 40
}
