// How the view goes after the mouse that's followed. Zoomed in once, it's 80 tiles by 50.
import shading { Vec2, vec2 }
import test_tabs { BrowserTab, css, wait }
import ./floor_plan
import ./furniture { Piece }
import ./tabs {
  Shown, click_at, drag, expect_piece, look, open_house, pass_time, press_arrows, shows_mouse,
  tab_to_house,
}
import ./world { World }

with test_tabs

const teapot = floor_plan.pieces[0]
const hat = floor_plan.pieces[4]
const armchair = floor_plan.pieces[23]

// Follows the nearest mouse, zooms in, and lets the view settle.
fn follow_closely(tab: BrowserTab, at: Vec2) {
  for key in ["0", "4"] { tab.press(key) }
  click_at(tab, F64(at.x), F64(at.y))
  tab.press("+")
  wait(4s)
}

// Where that mouse is, on a page that has never played.
fn mouse_nearest(at: Vec2) -> (F64, F64) {
  in_sight = World.at_nightfall().mice.filter(mouse => not mouse.is_hidden)
  nearest = in_sight.min_by(mouse => (mouse.body.at - at).length()) else panic("some are out")
  (F64(nearest.body.at.x), F64(nearest.body.at.y))
}

test "the view follows a mouse only to the house's edge, so a drag doesn't jump" {
  set_time_limit(10m)
  tab = open_house(is_paused: true)
  (x, y) = mouse_nearest(vec2(55, 95))
  follow_closely(tab, vec2(55, 95))
  expect_piece(tab, armchair, shown: Shown { left: x - 40.0, top: 50.0, scale: 2.0 })
  look(tab)
  expect shows_mouse(tab, vec2(80, F32(y - 50.0) * 2))
  drag(tab, (100.0, 70.0), (102.0, 70.0))
  tab.press("escape")
  expect_piece(tab, armchair, shown: Shown { left: x - 41.0, top: 50.0, scale: 2.0 })
}

test "after a mouse at the teapot has been followed, Left moves the teapot by one tile" {
  set_time_limit(10m)
  tab = open_house(is_paused: true)
  (_, row) = mouse_nearest(vec2(27, 26))
  for presses, lets_go in [false, true] {
    follow_closely(tab, vec2(27, 26))
    if lets_go { tab.press("escape") }
    shown = Shown { left: 0.0, top: max(row - 25.0, 0.0), scale: 2.0 }
    expect_piece(tab, Piece { ..teapot, left: 25 - presses }, shown: shown)

    // The ring starts in the middle, at column 40, and comes back to where it was left.
    tab_to_house(tab)
    if presses == 0 {
      press_arrows(tab, -13, "left", "right")
      press_arrows(tab, (1.0 - shown.top).round().to_int_clamped(-9, 9), "up", "down")
    }

    for key in ["enter", "left", "enter"] { tab.press(key) }
    expect_piece(tab, Piece { ..teapot, left: 24 - presses }, shown: shown)
  }
}

fn play_for(tab: BrowserTab, time: Duration) {
  tab.press("p")
  pass_time(tab, time)
  tab.press("p")
}

test "the view stays where it's dragged, until another mouse is picked" {
  set_time_limit(10m)
  tab = open_house(is_paused: true)
  (x, _) = mouse_nearest(vec2(55, 95))
  follow_closely(tab, vec2(55, 95))
  name = tab.texts(css(".followed h2"))
  drag(tab, (130.0, 20.0), (70.0, 40.0))
  play_for(tab, 5s)
  expect_piece(tab, hat, shown: Shown { left: x - 10.0, top: 40.0, scale: 2.0 })
  expect name.size == 1 and tab.texts(css(".followed h2")) == name

  // The mouse that's nearest to column 83, row 70 soon goes to bed in the middle of the hat.
  tab.press("4")
  click_at(tab, 76.0, 60.0)
  play_for(tab, 2s)
  wait(4s)
  expect tab.texts(css(".followed p")) == ["Resting at home in the straw hat."]
  expect_piece(tab, hat, shown: Shown { left: 43.5, top: 50.0, scale: 2.0 }, pixels: 5.0)

  // Only now can the view go far enough south to have it in the middle.
  tab.press("+")
  wait(4s)
  expect_piece(tab, hat, shown: Shown { left: 63.5, top: 66.0, scale: 4.0 }, pixels: 10.0)
}
