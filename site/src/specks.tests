// Thread that no mouse owns. These tests let the GPU sew for minutes on end, and then compare its
// picture with one that's sewn afresh.
import shading { Vec2, vec2 }
import test_tabs { BrowserTab }
import ./tabs {
  brightness, color_on, drag, look, lose_gpu, magnified_color, magnify, open_house, pass_time,
}

with test_tabs

// Plays for this long in a hurry, and pauses.
fn play(tab: BrowserTab, time: Duration) {
  tab.click("Hurry")
  pass_time(tab, time / 4)
  tab.click("Pause")
}

// Draws all the while, so that no strand is skipped. A small window makes that quicker.
fn with_drawing(tab: BrowserTab, steps: fn()) {
  tab.resize(300, 300)
  tab.set_gpu_drawing(true)
  steps()
  tab.set_gpu_drawing(false)
  tab.resize(1040, 500)
}

// How many of the pixels that are read change to the eye, when the thread is all sewn afresh.
fn count_leftovers(tab: BrowserTab, read_pixels: fn() -> List<Int>) -> Int {
  look(tab)
  seen = read_pixels()
  lose_gpu(tab)
  fresh = read_pixels()
  List.filled_by(seen.size, k => seen[k] - fresh[k]).count(change => change.abs() > 6)
}

// The square of two tiles by two around the point that was magnified.
fn pixels_around(tab: BrowserTab, point: Vec2) -> List<Int> {
  List.filled_by(21 * 21, k => {
    brightness(magnified_color(tab, point, vec2(F32(k % 21), F32(k / 21)) / 10 - 1))
  })
}

// The basket's season ends 160 seconds after the page opens. It's moved just before, so that the
// deep pile under it can be seen, and no pups sew over the place.
test "the specks that a season leaves are gone five minutes later" {
  set_time_limit(20m)
  pile = vec2(27, 73)
  tab = open_house(is_paused: true)
  play(tab, 155s)
  drag(tab, (27.0, 73.0), (45.0, 85.0))
  lose_gpu(tab)
  with_drawing(tab, () => play(tab, 305s))
  magnify(tab, pile)
  expect count_leftovers(tab, () => pixels_around(tab, pile)) == 0
}

// Whatever is sewn or unpicked while drawing is off is skipped. That leaves thread that nobody owns
// and gaps in what they do, all over the house, and far more of both than rounding ever could.
test "whatever is wrong with the thread is put right within 80 seconds of play" {
  set_time_limit(20m)
  tab = open_house(is_paused: true)
  play(tab, 190s)
  with_drawing(tab, () => play(tab, 80s))
  all_over = List.filled_by(26 * 16, k => (F64(k % 26) * 6.0 + 5.0, F64(k / 26) * 6.0 + 5.0))
  expect count_leftovers(tab, () => all_over.map(((x, y)) => brightness(color_on(tab, x, y)))) == 0
}
