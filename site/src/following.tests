// How the view goes after the mouse that's followed. Zoomed in once, it's 80 tiles by 50.
import shading { Vec2, vec2 }
import test_tabs { BrowserTab, wait }
import ./floor_plan
import ./furniture { Piece }
import ./tabs {
  Shown, click_at, drag, expect_piece, look, open_house, press_arrows, shows_mouse, tab_to_house,
}
import ./world { World }

with test_tabs

const teapot = floor_plan.pieces[0]
const armchair = floor_plan.pieces[23]

// Follows the nearest mouse on a page that has never played, zooms in, and returns where it is.
fn follow_closely(tab: BrowserTab, at: Vec2) -> (F64, F64) {
  for key in ["0", "4"] { tab.press(key) }
  click_at(tab, F64(at.x), F64(at.y))
  tab.press("+")
  wait(4s)
  places =
    World.at_nightfall().mice.filter(mouse => not mouse.is_hidden).map(mouse => mouse.body.at)
  nearest = places.min_by(place => (place - at).length()) else panic("some are out")
  (F64(nearest.x), F64(nearest.y))
}

test "the view follows a mouse only to the house's edge, so a drag doesn't jump" {
  set_time_limit(10m)
  tab = open_house(is_paused: true)
  (x, y) = follow_closely(tab, vec2(55, 95))
  expect_piece(tab, armchair, shown: Shown { left: x - 40.0, top: 50.0, scale: 2.0 })
  look(tab)
  expect shows_mouse(tab, vec2(80, F32(y - 50.0) * 2))
  drag(tab, (100.0, 70.0), (102.0, 70.0))
  tab.press("escape")
  expect_piece(tab, armchair, shown: Shown { left: x - 41.0, top: 50.0, scale: 2.0 })
}

test "after a mouse at the teapot has been followed, Left moves the teapot by one tile" {
  set_time_limit(10m)
  tab = open_house(is_paused: true)
  for presses, lets_go in [false, true] {
    (_, row) = follow_closely(tab, vec2(27, 26))
    if lets_go { tab.press("escape") }
    shown = Shown { left: 0.0, top: max(row - 25.0, 0.0), scale: 2.0 }
    expect_piece(tab, Piece { ..teapot, left: 25 - presses }, shown: shown)

    // The ring starts in the middle, at column 40, and comes back to where it was left.
    tab_to_house(tab)
    if presses == 0 {
      press_arrows(tab, -13, "left", "right")
      press_arrows(tab, (1.0 - shown.top).round().to_int_clamped(-9, 9), "up", "down")
    }

    for key in ["enter", "left", "enter"] { tab.press(key) }
    expect_piece(tab, Piece { ..teapot, left: 24 - presses }, shown: shown)
  }
}
