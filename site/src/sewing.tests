// The thread as the GPU sews it. These tests let it sew, some for minutes on end, and then compare
// its picture with one that's sewn afresh.
import math { tau }
import shading { Vec2, direction, vec2 }
import test_tabs { BrowserTab, css, wait }
import ./tabs {
  brightness, color_on, cross_section, drag, hurry_for, look, lose_gpu, magnified_color, magnify,
  open_house,
}

with test_tabs

test "thread that's sewn and unpicked frame by frame looks just as if it were sewn afresh" {
  set_time_limit(10m)
  tab = open_house()
  at_first = cross_section(tab)
  tab.set_frame_rate(15)
  tab.set_gpu_drawing(true)
  drag(tab, (53.0, 71.0), (33.0, 72.0))
  tab.click("Hurry")
  wait(700ms)
  drag(tab, (33.0, 72.0), (53.0, 71.0))
  wait(300ms)
  tab.click("Pause")
  wait(140ms)
  mended = cross_section(tab)
  expect mended != at_first

  tab.set_frame_rate(60)
  lose_gpu(tab)
  expect cross_section(tab) == mended
}

// Draws all the while, so that no strand is skipped. A small window makes that quicker.
fn with_drawing(tab: BrowserTab, steps: fn()) {
  tab.resize(300, 300)
  tab.set_gpu_drawing(true)
  steps()
  tab.set_gpu_drawing(false)
  tab.resize(1040, 500)
}

// How many of the pixels that are read change to the eye, when the thread is all sewn afresh.
fn count_leftovers(tab: BrowserTab, read_pixels: fn() -> List<Int>) -> Int {
  look(tab)
  seen = read_pixels()
  lose_gpu(tab)
  fresh = read_pixels()
  List.filled_by(seen.size, k => seen[k] - fresh[k]).count(change => change.abs() > 6)
}

// The square of two tiles by two around the point that was magnified.
fn pixels_around(tab: BrowserTab, point: Vec2) -> List<Int> {
  List.filled_by(21 * 21, k => {
    brightness(magnified_color(tab, point, vec2(F32(k % 21), F32(k / 21)) / 10 - 1))
  })
}

// The basket's season ends 160 seconds after the page opens. It's moved just before, so that the
// deep pile under it can be seen, and no pups sew over the place.
test "the specks that a season leaves are gone five minutes later" {
  set_time_limit(20m)
  pile = vec2(27, 73)
  tab = open_house(is_paused: true)
  hurry_for(tab, 155s / 4)
  drag(tab, (27.0, 73.0), (45.0, 85.0))
  lose_gpu(tab)
  with_drawing(tab, () => hurry_for(tab, 305s / 4))
  magnify(tab, pile)
  expect count_leftovers(tab, () => pixels_around(tab, pile)) == 0
}

// Whatever is sewn or unpicked while drawing is off is skipped. That leaves thread that nobody owns
// and gaps in what they do, all over the house, and far more of both than rounding ever could.
test "whatever is wrong with the thread is put right within 80 seconds of play" {
  set_time_limit(20m)
  tab = open_house(is_paused: true)
  hurry_for(tab, 170s / 4)  // A spare is half sewn by now, so that's spoiled too.
  with_drawing(tab, () => hurry_for(tab, 80s / 4))
  all_over = List.filled_by(26 * 16, k => (F64(k % 26) * 6.0 + 5.0, F64(k / 26) * 6.0 + 5.0))
  expect count_leftovers(tab, () => all_over.map(((x, y)) => brightness(color_on(tab, x, y)))) == 0
}

// In the small window, each tile is a pixel and a half, and the house starts 30 pixels in.
// It takes several blossoms to even out the mice that are running over them.
fn brightness_of_blossoms(tab: BrowserTab) -> Int {
  [vec2(27, 26), vec2(92, 29), vec2(27, 73), vec2(122.5, 75.5)].sum(center => {
    ring = List.filled_by(12, k => (center + direction(F32(k) * tau / 12) * 4) * 1.5 + vec2(30, 0))
    ring.sum(point => brightness(tab.color_at(css("canvas"), F64(point.x), F64(point.y))))
  })
}

// The first spare is sewn from 40 to 60 seconds after the GPU is found.
test "no frame shows a blossom dimmed or doubled while the thread is sewn afresh" {
  set_time_limit(20m)
  tab = open_house(is_paused: true)
  var seen = List<Int>()
  with_drawing(tab, () => {
    hurry_for(tab, 36s / 4)
    tab.click("Hurry")
    tab.set_frame_rate(15)
    for _ in 0..105 {
      wait(1s / 15)
      seen.push(brightness_of_blossoms(tab))
    }
  })

  expect seen[0] > 48 * 250
  for frame in 1..seen.size { expect (seen[frame] - seen[frame - 1]).abs() < seen[0] / 20 }
}
