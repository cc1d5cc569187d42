import test_tabs { css, open_tab, wait }
import ./tabs { click_at, click_once, color_on, is_ginger, look, open_house }

with test_tabs

test "keys choose a tool, and the kitten hangs back while the world is paused" {
  set_time_limit(10m)
  tab = open_house()
  tab.press("3")
  expect tab.texts(css(".tools [aria-pressed=true]")) == ["Kitten"]
  expect tab.has_text(css(".hint"), "Click to pounce.")
  tab.press("p")
  click_at(tab, 150.0, 62.0)
  wait(1s)
  look(tab)
  expect is_ginger(color_on(tab, 88.0, 57.0))

  // The leap takes 0.6 seconds at the usual pace.
  tab.click("Hurry")
  wait(200ms)
  look(tab)
  expect is_ginger(color_on(tab, 150.0, 62.0))

  // Zooming in doubles her distance from the middle.
  click_at(tab, 100.0, 60.0)
  wait(200ms)
  tab.click("Zoom in")
  look(tab)
  expect is_ginger(color_on(tab, 120.0, 70.0))
}

// Zoomed in once, the kitten is at (96, 64). An arrow pans by a tenth of the canvas.
test "every key works whichever button has the focus" {
  set_time_limit(20m)
  tab = open_house(is_paused: true)

  // A box is set down and taken, since Put back can't have the focus while it's disabled.
  tab.click("Box")
  for _ in 0..2 { click_once(tab, 40.0, 32.0) }
  tab.click("Zoom in")
  for button in ["Zoom in", "Zoom out"] + tab.texts(css("aside button")) {
    tab.focus(button)
    for key in ["+", "right", "right", "down", "3", "h"] { tab.press(key) }
    expect tab.texts(css("[aria-pressed=true]")) == ["Kitten", "Hurry"]
    tab.press("p")
    look(tab)
    expect is_ginger(color_on(tab, 80.0, 68.0)) and not is_ginger(color_on(tab, 96.0, 64.0))

    for key in ["left", "left", "up", "-", "1"] { tab.press(key) }
    expect tab.texts(css("[aria-pressed=true]")) == ["Move", "Pause"] and tab.is_focused(button)
    look(tab)
    expect is_ginger(color_on(tab, 96.0, 64.0)) and not is_ginger(color_on(tab, 80.0, 68.0))
  }
}

test "holding any key down chooses the same tool and pace as pressing it once" {
  set_time_limit(5m)
  tab = open_tab("/")
  for letter in "abcdefghijklmnopqrstuvwxyz0123456789".chars {
    key = "{letter}"
    tab.key_down(key)
    chosen = tab.texts(css("[aria-pressed=true]"))
    for _ in 0..2 {
      tab.key_repeat(key)
      expect tab.texts(css("[aria-pressed=true]")) == chosen
    }

    tab.key_up(key)
  }

  expect tab.texts(css("[aria-pressed=true]")) == ["Box", "Pause"]
}
