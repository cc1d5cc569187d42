// Zoomed in once, the view is 80 tiles by 50.
import shading { Vec2, vec2 }
import test_tabs { BrowserTab, css, wait }
import ./floor_plan { armchair, hat, pieces, teapot }
import ./furniture { Piece }
import ./tabs {
  Shown, click_at, drag, expect_piece, look, open_house, play_for, press_arrows, shows_mouse,
  tab_to_house,
}
import ./world { World }

with test_tabs

// Follows the nearest mouse, zooms in, and lets the view settle.
fn follow_closely(tab: BrowserTab, at: Vec2) {
  for key in ["0", "4"] { tab.press(key) }
  click_at(tab, F64(at.x), F64(at.y))
  tab.press("+")
  wait(4s)
}

// Where that mouse is, on a page that has never played.
fn mouse_nearest(at: Vec2) -> (F64, F64) {
  in_sight = World.at_nightfall().mice.filter(mouse => not mouse.is_hidden)
  nearest = in_sight.min_by(mouse => (mouse.body.at - at).length()) else panic("some are out")
  (F64(nearest.body.at.x), F64(nearest.body.at.y))
}

test "the view follows a mouse only to the house's edge, so a drag doesn't jump" {
  set_time_limit(10m)
  tab = open_house(is_paused: true)
  (x, y) = mouse_nearest(vec2(55, 95))
  follow_closely(tab, vec2(55, 95))
  expect_piece(tab, pieces[armchair], shown: Shown { left: x - 40.0, top: 50.0, scale: 2.0 })
  look(tab)
  expect shows_mouse(tab, vec2(80, F32(y - 50.0) * 2))
  drag(tab, (100.0, 70.0), (102.0, 70.0))
  tab.press("escape")
  expect_piece(tab, pieces[armchair], shown: Shown { left: x - 41.0, top: 50.0, scale: 2.0 })
}

test "after a mouse at the teapot has been followed, Left moves the teapot by one tile" {
  set_time_limit(10m)
  tab = open_house(is_paused: true)
  (_, row) = mouse_nearest(vec2(27, 26))
  for presses, lets_go in [false, true] {
    follow_closely(tab, vec2(27, 26))
    if lets_go { tab.press("escape") }
    shown = Shown { left: 0.0, top: max(row - 25.0, 0.0), scale: 2.0 }
    expect_piece(tab, Piece { ..pieces[teapot], left: 25 - presses }, shown: shown)

    // The ring starts in the middle, at column 40, and comes back to where it was left.
    tab_to_house(tab)
    if presses == 0 {
      press_arrows(tab, -13, "left", "right")
      press_arrows(tab, (1.0 - shown.top).round().to_int_clamped(-9, 9), "up", "down")
    }

    for key in ["enter", "left", "enter"] { tab.press(key) }
    expect_piece(tab, Piece { ..pieces[teapot], left: 24 - presses }, shown: shown)
  }
}

test "the view stays where it's dragged, until another mouse is picked" {
  set_time_limit(10m)
  tab = open_house(is_paused: true)
  (x, _) = mouse_nearest(vec2(55, 95))
  follow_closely(tab, vec2(55, 95))
  name = tab.texts(css(".followed h2"))
  drag(tab, (130.0, 20.0), (70.0, 40.0))
  play_for(tab, 5100ms)
  expect_piece(tab, pieces[hat], shown: Shown { left: x - 10.0, top: 40.0, scale: 2.0 })
  expect name.size == 1 and tab.texts(css(".followed h2")) == name

  // The mouse that's nearest to column 83, row 70 soon goes to bed in the middle of the hat.
  tab.press("4")
  click_at(tab, 76.0, 60.0)
  play_for(tab, 2100ms)
  wait(4s)
  expect tab.texts(css(".followed p")) == ["Resting at home in the straw hat."]
  expect_piece(tab, pieces[hat], shown: Shown { left: 43.5, top: 50.0, scale: 2.0 }, pixels: 5.0)

  // Only now can the view go far enough south to have it in the middle.
  tab.press("+")
  wait(4s)
  expect_piece(tab, pieces[hat], shown: Shown { left: 63.5, top: 66.0, scale: 4.0 }, pixels: 10.0)
}

// Every way that there is to touch the view, or to drag on it.
table Gesture      | is_pan: Bool {
  drag_with_move   | true
  drag_with_kitten | true
  drag_with_follow | true
  drag_with_box    | true
  drag_of_finger   | true
  drag_of_two      | true
  pinch_and_drag   | true
  arrow            | true
  ring_at_edge     | true
  ring_in_middle   | false
  drag_of_piece    | false
  drag_with_crumbs | false
  drag_of_whole    | false
  zoom_keys        | false
  zoom_buttons     | false
  wheel            | false
  pinch            | false
  lopsided_pinch   | false
  untidy_pinch     | false
}

fn make(tab: BrowserTab, gesture: Gesture) {
  match gesture {
    :drag_with_move => drag_with(tab, "1")
    :drag_with_kitten => drag_with(tab, "3")
    :drag_with_follow => drag_with(tab, "4")
    :drag_with_box => drag_with(tab, "5")
    :drag_with_crumbs => drag_with(tab, "2")
    :drag_of_finger => touch(tab, [(1, 500.0), (1, 530.0)])
    :drag_of_two => touch(tab, [(1, 500.0), (2, 560.0), (2, 660.0), (1, 600.0)])
    :pinch_and_drag => touch(tab, [(1, 500.0), (2, 560.0), (2, 620.0), (-2, 0.0), (1, 600.0)])
    :pinch => touch(tab, [(1, 500.0), (2, 560.0), (1, 470.0), (2, 590.0)])
    :lopsided_pinch => touch(tab, [(1, 500.0), (2, 560.0), (2, 700.0)])
    :untidy_pinch =>
      touch(tab, [(1, 500.0), (1, 485.0), (2, 560.0), (2, 640.0), (-2, 0.0), (1, 478.0)])
    :arrow => tab.press("up")
    :ring_in_middle | :ring_at_edge => {
      tab_to_house(tab)
      press_arrows(tab, if gesture.is_pan { -48 } else { 8 }, "left", "right")
    }
    :drag_of_piece => {
      tab.press("1")
      drag(tab, (12.0, 86.0), (12.0, 80.0))
    }
    :drag_of_whole => {
      tab.press("0")
      drag_with(tab, "4")
    }
    :zoom_keys => for key in ["+", "-"] { tab.press(key) }
    :zoom_buttons => for button in ["Zoom in", "Zoom out"] { tab.click(button) }
    :wheel => tab.scroll_by(css("canvas"), 40.0, -100.0)
  }
}

fn drag_with(tab: BrowserTab, tool_key: Str) {
  tab.press(tool_key)
  drag(tab, (100.0, 80.0), (110.0, 80.0))
}

// Each step puts a finger down or moves it to this many pixels across, or lifts it if it's
// negative.
fn touch(tab: BrowserTab, steps: [(Int, F64)]) {
  var down = Set<Int>()
  for (finger, x) in steps {
    if finger < 0 {
      tab.finger_up(finger: -finger)
      down.swap_remove(-finger)
    } else if down.add(finger) {
      tab.finger_down(css("canvas"), x, 400.0, finger: finger)
    } else {
      tab.finger_move(css("canvas"), x, 400.0, finger: finger)
    }
  }

  for finger in down { tab.finger_up(finger: finger) }
}

test "every kind of pan stops the view from following, and nothing else does" {
  set_time_limit(20m)
  tab = open_house(is_paused: true)
  (x, _) = mouse_nearest(vec2(55, 95))
  for gesture in Gesture.all {
    follow_closely(tab, vec2(55, 95))
    make(tab, gesture)

    // This leaves the view on the middle of the house, unless it goes back to the mouse.
    for key in ["0", "+"] { tab.press(key) }
    wait(4s)
    (left, top) = if gesture.is_pan { (40.0, 25.0) } else { (x - 40.0, 50.0) }
    expect_piece(tab, pieces[armchair], shown: Shown { left, top, scale: 2.0 })
  }
}

// What the canvas shows at this scale, when it's narrower than the house and hasn't been panned.
fn shown_on_phone(tab: BrowserTab, scale: F64) -> Shown {
  frame = tab.bounding_box(css("canvas"))
  pixels_per_tile = frame.width / 160.0 * scale
  Shown {
    left: 80.0 - frame.width / 2.0 / pixels_per_tile,
    top: 50.0 - frame.height / 2.0 / pixels_per_tile,
    scale: pixels_per_tile / 5.0,
  }
}

test "a tall window opens zoomed in, and one press of Zoom out shows the whole house" {
  set_time_limit(10m)
  tab = open_house(is_paused: true, width: 390, height: 800)
  expect_piece(tab, pieces[armchair], shown: shown_on_phone(tab, 2.0))
  expect tab.is_enabled("Zoom out")
  tab.click("Zoom out")
  expect_piece(tab, pieces[armchair], shown: shown_on_phone(tab, 1.0))
  expect tab.is_disabled("Zoom out")
}
