// All that the pointer can do to the house, done by the keys alone.
import test_tabs { BrowserTab, css, wait }
import ./furniture { Piece }
import ./tabs {
  brightness, click_at, color_on, expect_piece, expect_refusal, figures, is_ginger, is_golden, look,
  open_house, outline_at, pass_time, press_arrows, tab_to_house,
}
import ./tools { Tool }

with test_tabs

fn take_ring_to(tab: BrowserTab, edit ring_at: (Int, Int), x: Int, y: Int) {
  press_arrows(tab, x - ring_at.0, "left", "right")
  press_arrows(tab, y - ring_at.1, "up", "down")
  ring_at = (x, y)
}

fn enter_at(tab: BrowserTab, edit ring_at: (Int, Int), x: Int, y: Int) {
  take_ring_to(tab, edit ring_at, x, y)
  tab.press("enter")
  wait(35ms)
}

test "every tool can be used anywhere by the keys alone" {
  set_time_limit(10m)
  tab = open_house(is_paused: true)
  var ring_at = (80, 50)
  for tool in Tool.all {
    tab_to_house(tab)
    tab.press(tool.key)
    match tool {
      :hand => expect_sofa_moves(tab, edit ring_at)
      :crumbs => expect_crumbs_drop(tab, edit ring_at)
      :kitten => expect_kitten_pounces(tab, edit ring_at)
      :follow => expect_mouse_is_followed(tab, edit ring_at)
      :box => expect_boxes_come_and_go(tab, edit ring_at)
    }
  }
}

fn expect_sofa_moves(tab: BrowserTab, edit ring_at: (Int, Int)) {
  take_ring_to(tab, edit ring_at, 16, 92)
  tab.press("enter")
  take_ring_to(tab, edit ring_at, 18, 60)
  tab.press("enter")

  // It has been put down, and stays behind.
  take_ring_to(tab, edit ring_at, 18, 92)
  look(tab)
  (moved, left_behind) = (color_on(tab, 18.0, 60.0), color_on(tab, 16.0, 92.0))
  expect moved.b > moved.r + 25 and brightness(moved) > brightness(left_behind) + 60
}

fn expect_crumbs_drop(tab: BrowserTab, edit ring_at: (Int, Int)) {
  on_floor = figures(tab, ".ledger")[0]
  take_ring_to(tab, edit ring_at, 150, 62)
  for _ in 0..4 { tab.press("enter") }

  // A key that's held down counts once.
  tab.key_down("space")
  tab.key_repeat("space")
  tab.key_up("space")
  look(tab)
  expect figures(tab, ".ledger")[0] == on_floor + 200 and is_golden(color_on(tab, 150.5, 62.5))
}

fn expect_kitten_pounces(tab: BrowserTab, edit ring_at: (Int, Int)) {
  take_ring_to(tab, edit ring_at, 60, 88)
  tab.press("enter")
  tab.press("p")
  pass_time(tab, 1s)
  tab.press("p")
  look(tab)
  expect is_ginger(color_on(tab, 60.0, 88.0)) and not is_ginger(color_on(tab, 88.0, 57.0))
}

// It's the same mouse that a click there picks.
fn expect_mouse_is_followed(tab: BrowserTab, edit ring_at: (Int, Int)) {
  enter_at(tab, edit ring_at, 33, 29)
  by_keys = tab.texts(css(".followed"))
  tab.press("escape")
  wait(35ms)
  expect by_keys.size == 1 and tab.count(css(".followed")) == 0
  click_at(tab, 33.0, 29.0)
  wait(35ms)
  expect tab.texts(css(".followed")) == by_keys
}

// The sofa has been moved by now.
fn expect_boxes_come_and_go(tab: BrowserTab, edit ring_at: (Int, Int)) {
  enter_at(tab, edit ring_at, 18, 60)
  expect_refusal(tab, "The sofa is in the way.", "0 boxes of 8")
  enter_at(tab, edit ring_at, 27, 26)
  expect_refusal(tab, "The teapot is in the way.", "0 boxes of 8")
  enter_at(tab, edit ring_at, 51, 35)
  expect_refusal(tab, "A wall is in the way.", "0 boxes of 8")

  for k in 0..8 { enter_at(tab, edit ring_at, 48 - k * 4, 40) }
  enter_at(tab, edit ring_at, 40, 32)
  expect_refusal(tab, "All 8 boxes are out.", "8 boxes of 8")
  look(tab)
  expect outline_at(tab, 40.0, 32.0) == :red
  enter_at(tab, edit ring_at, 40, 40)
  expect tab.texts(css(".boxes")) == ["7 boxes of 8"]
  take_ring_to(tab, edit ring_at, 40, 32)
  look(tab)
  expect outline_at(tab, 40.0, 32.0) == :green
  enter_at(tab, edit ring_at, 40, 32)
  expect tab.texts(css(".boxes")) == ["8 boxes of 8"]
}

test "the ring pans the house at the edge, and gives way to the pointer" {
  set_time_limit(10m)
  tab = open_house(is_paused: true)
  tab.click("Zoom in")
  expect not tab.is_visible(css(".ring"))

  // The canvas is 80 tiles wide now. The ring stops at 39.2 from the middle, and the house moves
  // on.
  tab_to_house(tab)
  press_arrows(tab, 56, "left", "right")
  look(tab)
  expect is_ginger(color_on(tab, 62.4, 64.0)) and not is_ginger(color_on(tab, 96.0, 64.0))
  marker = tab.bounding_box(css(".ring"))
  expect (marker.x + marker.width / 2.0 - tab.bounding_box(css("canvas")).x - 792.0).abs() < 1.0

  // After a click, an arrow pans by a tenth of the canvas again.
  click_at(tab, 20.0, 20.0)
  tab.press("left")
  look(tab)
  expect not tab.is_visible(css(".ring")) and is_ginger(color_on(tab, 78.4, 64.0))
  tab.press("enter")
  expect tab.is_visible(css(".ring"))
  tab.press("tab")
  expect not tab.is_visible(css(".ring"))
}

// The armchair's cushion is olive, and only two tiles wide.
fn expect_ring_on_cushion(tab: BrowserTab) {
  look(tab)
  (marker, canvas) = (tab.bounding_box(css(".ring")), tab.bounding_box(css("canvas")))
  (x, y) = (marker.x + marker.width / 2.0 - canvas.x, marker.y + marker.height / 2.0 - canvas.y)
  expect 0.0 < x < canvas.width and 0.0 < y < canvas.height
  color = tab.color_at(css("canvas"), x, y)
  expect color.r > color.g > 55 and color.g > color.b + 15
}

test "the ring stays on the piece that it holds, however the view is zoomed or resized" {
  set_time_limit(10m)
  tab = open_house(is_paused: true)
  var ring_at = (80, 50)
  tab_to_house(tab)
  take_ring_to(tab, edit ring_at, 53, 71)
  for key in ["enter", "+", "+"] { tab.press(key) }
  expect_ring_on_cushion(tab)
  before = tab.bounding_box(css(".ring"))
  tab.press("right")
  expect_ring_on_cushion(tab)

  // A tile is 20 pixels by now.
  after = tab.bounding_box(css(".ring"))
  expect (after.x - before.x - 20.0).abs() < 0.1 and (after.y - before.y).abs() < 0.1
  for key in ["-", "-", "down", "enter"] { tab.press(key) }
  expect_piece(tab, Piece { kind: :armchair, left: 50, top: 68 })

  tab.press("enter")
  tab.scroll_by(css("canvas"), 0.0, -300.0)
  expect_ring_on_cushion(tab)
  tab.press("left")
  tab.resize(600, 480)
  expect_ring_on_cushion(tab)
  for key in ["up", "0", "up", "enter"] { tab.press(key) }
  tab.resize(1040, 500)
  expect_piece(tab, Piece { kind: :armchair, left: 49, top: 66 })
}

// The armchair's corner starts at column 49, row 67.
fn pick_up_armchair(tab: BrowserTab) {
  var ring_at = (80, 50)
  tab_to_house(tab)
  take_ring_to(tab, edit ring_at, 53, 71)
  tab.press("enter")
  expect tab.is_visible(css(".ring.holding"))
}

test "the ring keeps its piece when Box is chosen, and Enter only puts that down" {
  set_time_limit(10m)
  tab = open_house(is_paused: true)
  pick_up_armchair(tab)
  for key in ["5", "right"] { tab.press(key) }
  expect_ring_on_cushion(tab)
  expect outline_at(tab, 54.0, 71.0) == :missing

  tab.press("enter")
  look(tab)
  expect not tab.is_visible(css(".ring.holding")) and outline_at(tab, 54.0, 71.0) == :red
  expect tab.texts(css(".boxes")) == ["0 boxes of 8"] and tab.count(css(".toast")) == 0

  tab.press("enter")
  wait(35ms)
  expect_refusal(tab, "The armchair is in the way.", "0 boxes of 8")
  expect_piece(tab, Piece { kind: :armchair, left: 50, top: 67 })
}

test "the ring lets go of its piece when Tab leaves the house" {
  set_time_limit(10m)
  tab = open_house(is_paused: true)
  pick_up_armchair(tab)
  for key in ["right", "tab"] { tab.press(key) }
  expect not tab.is_visible(css(".ring"))

  for key in ["shift+tab", "right", "right"] { tab.press(key) }
  expect tab.is_visible(css(".ring")) and not tab.is_visible(css(".ring.holding"))
  expect_piece(tab, Piece { kind: :armchair, left: 50, top: 67 })
}
