// The Box tool and Put back on the page. Aiming by the keys is in keyboard.tests.
import test_tabs { BrowserTab, css, wait }
import ./grid
import ./helpers { kitchen_box }
import ./luck { Luck }
import ./tabs {
  brightness, click_at, click_once, color_on, colors_near, drag, expect_refusal, figures, hurry_for,
  is_golden, look, open_house, outline_at, point_at,
}
import ./world { World }

with test_tabs

fn outline_under_pointer(tab: BrowserTab, x: F64, y: F64) -> tabs.Outline {
  point_at(tab, x + 0.3, y - 0.3)
  look(tab)
  outline_at(tab, x, y)
}

// A box's flaps are brown, and it's dark inside.
fn shows_box(tab: BrowserTab, x: F64, y: F64) -> Bool {
  (flap, inside) = (color_on(tab, x - 1.9, y + 0.9), color_on(tab, x + 0.7, y + 0.7))
  flap.r > flap.b + 10 and brightness(flap) > brightness(inside) + 100
}

test "an outline shows what a click or a tap would do, and then it's done" {
  set_time_limit(10m)
  tab = open_house(is_paused: true)
  expect tab.texts(css(".boxes")) == ["0 boxes of 8"] and not shows_box(tab, 40.0, 32.0)
  expect outline_under_pointer(tab, 40.0, 32.0) == :missing
  tab.click("Box")
  expect outline_under_pointer(tab, 51.0, 35.0) == :red
  click_at(tab, 51.0, 35.0)
  expect outline_under_pointer(tab, 40.0, 32.0) == :green
  expect tab.has_text(css(".toast"), "A box won't fit there. A wall is in the way.")

  click_at(tab, 40.0, 32.0)
  wait(500ms)
  expect outline_under_pointer(tab, 40.0, 32.0) == :white
  tab.hover("Box")
  look(tab)
  expect tab.texts(css(".boxes")) == ["1 box of 8"] and shows_box(tab, 40.0, 32.0)
  expect outline_at(tab, 40.0, 32.0) == :missing

  tab.finger_down(css("canvas"), 100.0, 200.0)
  look(tab)
  expect outline_at(tab, 20.0, 40.0) == :green and tab.texts(css(".boxes")) == ["1 box of 8"]
  tab.finger_up()
  look(tab)
  expect outline_at(tab, 20.0, 40.0) == :missing and shows_box(tab, 20.0, 40.0)

  tab.click("Move")
  drag(tab, (20.0, 40.0), (30.0, 42.0))
  tab.click("Box")
  tab.finger_down(css("canvas"), 200.0, 160.0)
  tab.finger_up()
  look(tab)
  expect tab.texts(css(".boxes")) == ["1 box of 8"] and shows_box(tab, 30.0, 42.0)
  expect not shows_box(tab, 40.0, 32.0) and not shows_box(tab, 20.0, 40.0)
}

test "a new box is red on a mouse's map, shows its hoard, and spills it when it's taken" {
  set_time_limit(10m)
  tiles = kitchen_box.tiles()
  walkers = World.at_nightfall().mice.filter(mouse => not mouse.is_hidden)
  walker = walkers.max_by(mouse => tiles.count(tile => mouse.body.chart.knows(tile)))
  body = (walker else panic("some are out")).body
  walked = tiles.filter(tile => body.chart.knows(tile))
  expect walked.size >= 3

  tab = open_house(is_paused: true)
  tab.click("Crumbs")
  for _ in 0..5 { click_at(tab, 40.0, 32.0) }
  tab.click("Follow")
  click_at(tab, F64(body.at.x), F64(body.at.y))
  wait(35ms)
  (crumbs, mouse) = (figures(tab, ".ledger"), figures(tab, ".followed"))
  tab.click("Box")
  click_at(tab, 40.0, 32.0)
  tab.hover("Box")
  look(tab)
  expect figures(tab, ".ledger") == crumbs
  expect figures(tab, ".followed") == mouse[..3] + [walked.size]
  for tile in walked {
    expect colors_near(tab, grid.center_of(tile)).any(color => color.r > color.g + 60)
  }

  tab.click("Stop following")
  look(tab)
  expect not is_golden(color_on(tab, 40.0, 32.0))
  hurry_for(tab, 15s)
  look(tab)
  expect is_golden(color_on(tab, 40.0, 32.0))

  before = figures(tab, ".ledger")
  click_at(tab, 40.0, 32.0)
  tab.hover("Box")
  look(tab)
  after = figures(tab, ".ledger")
  spilled = after[0] - before[0]
  expect spilled > 0 and after[1..] == [before[1], before[2] - spilled, before[3]]
  expect not shows_box(tab, 40.0, 32.0) and tab.texts(css(".boxes")) == ["0 boxes of 8"]
}

fn press_u(tab: BrowserTab) {
  tab.press("u")
  wait(35ms)
}

fn expect_panel(tab: BrowserTab, count: Str, can_put_back: Bool) {
  expect tab.texts(css(".boxes")) == [count] and tab.is_disabled("Put back") != can_put_back
}

test "Put back is enabled just while a box is waiting, and U works with any tool as the mice play" {
  set_time_limit(10m)
  tab = open_house()
  press_u(tab)
  expect_panel(tab, "0 boxes of 8", false)
  tab.click("Box")
  click_once(tab, 40.0, 32.0)
  expect_panel(tab, "1 box of 8", false)
  click_once(tab, 40.0, 32.0)
  expect_panel(tab, "0 boxes of 8", true)

  tab.click("Kitten")
  press_u(tab)
  look(tab)
  expect_panel(tab, "1 box of 8", false)
  expect shows_box(tab, 40.0, 32.0) and tab.texts(css(".tools [aria-pressed=true]")) == ["Kitten"]
  expect tab.count(css(".toast")) == 0
}

test "Put back returns the last box to where it was moved, and the keys work on once it's disabled" {
  set_time_limit(10m)
  tab = open_house(is_paused: true)
  tab.click("Box")
  click_once(tab, 40.0, 32.0)
  click_once(tab, 20.0, 40.0)
  tab.click("Move")
  drag(tab, (20.0, 40.0), (102.0, 18.0))
  tab.click("Box")
  click_once(tab, 40.0, 32.0)
  click_once(tab, 102.0, 18.0)
  tab.click("Put back")
  wait(35ms)
  press_u(tab)
  look(tab)
  expect_panel(tab, "1 box of 8", false)
  expect shows_box(tab, 102.0, 18.0)
  expect not shows_box(tab, 40.0, 32.0) and not shows_box(tab, 20.0, 40.0)

  tab.press("2")
  expect tab.texts(css(".tools [aria-pressed=true]")) == ["Crumbs"]
}

fn expect_cannot_put_back(tab: BrowserTab, reason: Str, count: Str) {
  tab.click("Put back")
  wait(35ms)
  expect_refusal(tab, "The box can't go back. {reason}", count)
  expect not tab.is_disabled("Put back")
}

test "the page says why a box can't be put back, and it can be tried again" {
  set_time_limit(10m)
  tab = open_house(is_paused: true)
  tab.click("Box")
  for _ in 0..2 { click_once(tab, 40.0, 32.0) }
  tab.click("Move")
  drag(tab, (7.0, 40.0), (40.0, 32.0))
  expect_cannot_put_back(tab, "The chair is in the way.", "0 boxes of 8")
  drag(tab, (40.0, 32.0), (7.0, 40.0))
  tab.click("Put back")
  look(tab)
  expect_panel(tab, "1 box of 8", false)
  expect shows_box(tab, 40.0, 32.0)

  tab.click("Box")
  for _ in 0..2 { click_once(tab, 40.0, 32.0) }
  expect_cannot_put_back(tab, "Another box is in the way. Drag it aside with Move.", "1 box of 8")

  for k in 0..7 { click_once(tab, 48.0 - F64(k) * 4.0, 40.0) }
  click_once(tab, 48.0, 40.0)
  click_once(tab, 18.0, 60.0)
  expect_cannot_put_back(tab, "All 8 boxes are out.", "8 boxes of 8")
  expect not tab.texts(css(".toast")).any(text => text.contains("take it away"))
}

fn tap_at(tab: BrowserTab, x: F64, y: F64) {
  tab.finger_down(css("canvas"), x * 5.0, y * 5.0)
  tab.finger_up()
}

fn click_twice(tab: BrowserTab, x: F64, y: F64, gap: Duration, is_finger: Bool = false) {
  for pause in [gap, 35ms] {
    if is_finger { tap_at(tab, x, y) } else { click_at(tab, x, y) }
    wait(pause)
  }
}

test "with eight boxes out, a double-click or a double-tap takes one, and U brings it back" {
  set_time_limit(10m)
  tab = open_house(is_paused: true)
  tab.click("Crumbs")
  for _ in 0..5 { click_at(tab, 40.0, 32.0) }
  tab.click("Box")
  click_once(tab, 40.0, 32.0)
  hurry_for(tab, 10s)
  for k in 0..7 { click_once(tab, 48.0 - F64(k) * 4.0, 40.0) }
  crumbs = figures(tab, ".ledger")

  for is_finger in [false, true] {
    wait(1s)
    click_twice(tab, 40.0, 32.0, 150ms, is_finger: is_finger)
    expect_panel(tab, "7 boxes of 8", true)
    expect figures(tab, ".ledger")[2] < crumbs[2]
    press_u(tab)
    expect_panel(tab, "8 boxes of 8", false)
    expect figures(tab, ".ledger") == crumbs
  }
}

test "a double-click sets down one box, and the outline promises nothing that's ignored" {
  set_time_limit(10m)
  tab = open_house(is_paused: true)
  tab.click("Box")
  click_twice(tab, 40.0, 32.0, 1s)
  expect outline_under_pointer(tab, 40.0, 32.0) == :missing
  expect outline_under_pointer(tab, 20.0, 40.0) == :green
  wait(450ms)
  expect outline_under_pointer(tab, 40.0, 32.0) == :green

  click_twice(tab, 20.0, 40.0, 150ms)
  expect_panel(tab, "1 box of 8", true)
  expect outline_under_pointer(tab, 20.0, 40.0) == :missing
  wait(500ms)
  expect outline_under_pointer(tab, 20.0, 40.0) == :white
  press_u(tab)
  look(tab)
  expect_panel(tab, "2 boxes of 8", false)
  expect shows_box(tab, 40.0, 32.0)

  click_twice(tab, 100.0, 18.0, 1s)
  expect_panel(tab, "2 boxes of 8", true)
  wait(1s)
  click_at(tab, 100.0, 18.0)
  wait(150ms)
  click_at(tab, 88.0, 88.0)
  wait(35ms)
  expect_panel(tab, "4 boxes of 8", true)

  // The ring is in the middle of the hall. Neither it nor its outline waits after a click or a key.
  click_once(tab, 80.0, 50.0)
  tab.press("enter")
  look(tab)
  expect outline_at(tab, 80.0, 50.0) == :white
  for count in ["4 boxes of 8", "5 boxes of 8"] {
    tab.press("enter")
    wait(35ms)
    expect_panel(tab, count, true)
  }
}

// Clicks and taps fall anywhere on three places for a box, or on a wall, and some share a frame.
test "in any run of clicks, just those count that don't repeat the one before" {
  set_time_limit(10m)
  (places, wall) = ([(40.0, 32.0), (20.0, 40.0), (88.0, 88.0), (69.0, 90.0)], 3)
  gaps = [0ms, 40ms, 150ms, 480ms, 520ms, 900ms]
  tab = open_house(is_paused: true)
  tab.click("Box")
  var luck = Luck(1), is_out = [false; 3], just_used: Int? = none, place = 0
  for _ in 0..120 {
    gap = gaps[luck.below(gaps.size)]
    wait(gap)
    if gap > 0ms {
      expect tab.texts(css(".boxes"))
        == ["{is_out.count(out => out).with_noun("box", "boxes")} of 8"]
    }

    if gap > 500ms { just_used = none }
    if luck.chance(0.4) { place = luck.below(places.size) }

    // A click that sets a box down is on the place's middle, so that the box is always the same.
    is_ignored = just_used == place
    reach: F32 = if place != wall and (is_ignored or is_out[place]) { 1.8 } else { 0 }
    x = places[place].0 + F64(luck.between(-reach, reach))
    y = places[place].1 + F64(luck.between(-reach, reach))
    if luck.chance(0.5) { tap_at(tab, x, y) } else { click_at(tab, x, y) }
    if place != wall and not is_ignored { (is_out[place], just_used) = (not is_out[place], place) }
  }
}
