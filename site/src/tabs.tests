// Helpers for the tests that open the page. Their canvas shows each tile as five pixels.
import test_tabs { BrowserTab, TestColor, css, open_blank_tab, wait }

const pixels_per_tile = 5.0

// The GPU is drawn in software, so nothing is drawn until a test asks to `look`.
pub fn open_house() -> BrowserTab {
  tab = open_blank_tab()
  tab.add_gpu()
  tab.resize(1040, 500)
  tab.visit("/")
  tab.set_gpu_drawing(false)
  tab
}

pub fn look(tab: BrowserTab) {
  tab.set_gpu_drawing(true)
  wait(50ms)
  tab.set_gpu_drawing(false)
}

// x and y are in tiles.
pub fn color_on(tab: BrowserTab, x: F64, y: F64) -> TestColor {
  tab.color_at(css("canvas"), x * pixels_per_tile, y * pixels_per_tile)
}

pub fn brightness(color: TestColor) -> Int { color.r + color.g + color.b }
