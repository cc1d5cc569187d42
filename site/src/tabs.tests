// Helpers for the tests that open the page. Their canvas shows each tile as five pixels.
import math { tau }
import shading { Vec2, vec2 }
import test_tabs { BrowserTab, TestColor, css, open_blank_tab, wait }
import ./furniture { Piece }
import ./strands { Strand }

const pixels_per_tile = 5.0

// The GPU is drawn in software, so after the first frames nothing is drawn until a test asks to
// `look`.
pub fn open_house(is_paused: Bool = false, width: Int = 1040, height: Int = 500) -> BrowserTab {
  tab = open_blank_tab()
  tab.set_reduced_motion(is_paused)
  tab.add_gpu()
  tab.resize(width, height)
  tab.visit("/")
  look(tab)
  tab
}

pub fn look(tab: BrowserTab) {
  tab.set_gpu_drawing(true)
  wait(35ms)
  tab.set_gpu_drawing(false)
}

// Fewer frames make a long wait cheaper.
pub fn pass_time(tab: BrowserTab, time: Duration) {
  tab.set_frame_rate(15)
  wait(time)
  tab.set_frame_rate(60)
  wait(100ms)
}

// Plays for exactly this long, and pauses.
pub fn play_for(tab: BrowserTab, time: Duration) {
  tab.click("Play")
  wait(time)
  tab.click("Pause")
}

// Plays for four times this long, in few frames, and pauses.
pub fn hurry_for(tab: BrowserTab, time: Duration) {
  tab.click("Hurry")
  pass_time(tab, time)
  tab.click("Pause")
}

// x and y are in tiles.
pub fn color_on(tab: BrowserTab, x: F64, y: F64) -> TestColor {
  tab.color_at(css("canvas"), x * pixels_per_tile, y * pixels_per_tile)
}

pub fn point_at(tab: BrowserTab, x: F64, y: F64) {
  tab.point_at(css("canvas"), x * pixels_per_tile, y * pixels_per_tile)
}

pub fn click_at(tab: BrowserTab, x: F64, y: F64) {
  point_at(tab, x, y)
  tab.pointer_down()
  tab.pointer_up()
}

// It waits first, so as not to make a double-click.
pub fn click_once(tab: BrowserTab, x: F64, y: F64) {
  wait(500ms)
  click_at(tab, x, y)
  wait(35ms)
}

pub fn drag(tab: BrowserTab, from: (F64, F64), to: (F64, F64)) {
  point_at(tab, from.0, from.1)
  tab.pointer_down()
  point_at(tab, to.0, to.1)
  tab.pointer_up()
}

pub fn tab_to_house(tab: BrowserTab) {
  tab.focus("Hurry")
  for _ in 0..20 {
    if not tab.is_focused(css("canvas")) { tab.press("tab") }
  }

  expect tab.is_focused(css("canvas"))
}

// An arrow moves the ring by one tile, or by eight with Shift.
pub fn press_arrows(tab: BrowserTab, tiles: Int, back: Str, forth: Str) {
  arrow = if tiles < 0 { back } else { forth }
  for _ in 0..tiles.abs() / 8 { tab.press("shift+{arrow}") }
  for _ in 0..tiles.abs() % 8 { tab.press(arrow) }
}

// What the canvas shows: the point of the house that's in its top left corner, and the scale.
pub data Shown { left: F64 = 0.0, top: F64 = 0.0, scale: F64 = 1.0 }

// Finds the piece's left and top edges to within a few pixels, by where Move's cursor changes.
pub fn expect_piece(tab: BrowserTab, piece: Piece, shown: Shown = Shown {}, pixels: F64 = 2.0) {
  tab.press("1")
  wait(35ms)
  (left, top) = (F64(piece.left) - shown.left, F64(piece.top) - shown.top)
  (middle, slack) = (piece.area().size().to_f64() / 2.0, pixels / pixels_per_tile / shown.scale)
  probes = [
    (left - slack, top + middle.y),
    (left + slack, top + middle.y),
    (left + middle.x, top - slack),
    (left + middle.x, top + slack),
  ]

  can_grab = probes.map(((x, y)) => {
    point_at(tab, x * shown.scale, y * shown.scale)
    tab.attribute(css("canvas"), "style") == "cursor: grab;"
  })

  expect can_grab == [false, true, false, true]
}

// Pinches out until each tile is 30 pixels. This point stays where it was on the canvas.
pub fn magnify(tab: BrowserTab, point: Vec2) {
  (x, y) = (F64(point.x) * pixels_per_tile, F64(point.y) * pixels_per_tile)
  tab.finger_down(css("canvas"), x - 10.0, y, finger: 1)
  tab.finger_down(css("canvas"), x + 10.0, y, finger: 2)
  tab.finger_move(css("canvas"), x - 60.0, y, finger: 1)
  tab.finger_move(css("canvas"), x + 60.0, y, finger: 2)
  tab.finger_up(finger: 1)
  tab.finger_up(finger: 2)
}

// The color at an offset from the point that was magnified.
pub fn magnified_color(tab: BrowserTab, point: Vec2, offset: Vec2) -> TestColor {
  color_at(tab, point + offset * 6)
}

pub fn brightness(color: TestColor) -> Int { color.r + color.g + color.b }

pub fn color_at(tab: BrowserTab, point: Vec2) -> TestColor {
  color_on(tab, F64(point.x), F64(point.y))
}

// The average color on a circle.
pub fn average_around(tab: BrowserTab, x: F64, y: F64, radius: F64) -> TestColor {
  colors = List.filled_by(9, k => {
    angle = F64(k) * tau / 9.0
    color_on(tab, x + angle.cos() * radius, y + angle.sin() * radius)
  })

  TestColor {
    r: colors.sum(c => c.r) / 9,
    g: colors.sum(c => c.g) / 9,
    b: colors.sum(c => c.b) / 9,
  }
}

// A mouse is only two pixels wide and a thread is one, so tests try the four nearest pixels.
pub fn colors_near(tab: BrowserTab, point: Vec2) -> List<TestColor> {
  [vec2(-1, -1), vec2(1, -1), vec2(-1, 1), vec2(1, 1)].map(
    corner => color_at(tab, point + corner * 0.1)
  )
}

// Fur is pale, where the floor is dark and thread is vivid.
pub fn shows_mouse(tab: BrowserTab, point: Vec2) -> Bool {
  colors_near(tab, point).any(color => min(color.r, min(color.g, color.b)) > 95)
}

// Whether this strand of the mouse that's followed stands out.
pub fn shows_thread(tab: BrowserTab, strand: Strand) -> Bool {
  colors_near(tab, strand.from.mix(strand.to, 0.5)).any(color => brightness(color) > 400)
}

// Thread that's sewn while drawing is off is skipped too. Losing the GPU has it all sewn afresh.
pub fn lose_gpu(tab: BrowserTab) {
  tab.lose_gpu(0s)
  tab.set_gpu_drawing(true)
  wait(2050ms)
  tab.set_gpu_drawing(false)
}

pub fn is_ginger(color: TestColor) -> Bool {
  color.r > 110 and color.r > color.g + 25 and color.g > color.b + 15
}

pub fn is_golden(color: TestColor) -> Bool {
  color.r > 150 and color.g > 125 and color.g > color.b + 30
}

pub type Outline = missing | green | red | white

// The color that's on all four sides of a box with its middle here.
pub fn outline_at(tab: BrowserTab, x: F64, y: F64) -> Outline {
  sides = [(-1.9, 0.1), (1.9, 0.1), (0.1, -1.9), (0.1, 1.9)].map(
    ((across, down)) => color_on(tab, x + across, y + down)
  )
  if sides.all(color => color.g > 230 and color.r < 180) { return :green }
  if sides.all(color => color.r > 230 and color.g < 90) { return :red }
  if sides.all(color => brightness(color) > 700) { :white } else { :missing }
}

// The numbers in one of the panel's lists.
pub fn figures(tab: BrowserTab, section: Str) -> List<Int> {
  tab.texts(css("{section} dd")).filter_map(text => text.replace(",", "").to_int())
}

// A notice gives this reason, and the panel has this count of boxes.
pub fn expect_refusal(tab: BrowserTab, reason: Str, count: Str) {
  expect tab.texts(css(".toast")).any(text => text.contains(reason))
  expect tab.texts(css(".boxes")) == [count]
}

// A line of pixels across the blossom in the parlor.
pub fn cross_section(tab: BrowserTab) -> List<TestColor> {
  List.filled_by(60, k => color_on(tab, 30.1 + F64(k % 30) * 0.2, 70.1 + F64(k / 30) * 4.0))
}
