import test_tabs { BrowserTab, TestColor, becomes_true, css, open_blank_tab, open_tab, wait }
import ./tabs {
  click_at, click_once, color_on, drag, figures, is_ginger, look, lose_gpu, open_house,
}

with test_tabs

test "keys choose a tool, and the kitten hangs back while the world is paused" {
  set_time_limit(10m)
  tab = open_house()
  tab.press("3")
  expect tab.texts(css(".tools [aria-pressed=true]")) == ["Kitten"]
  expect tab.has_text(css(".hint"), "Click to pounce.")
  tab.press("p")
  click_at(tab, 150.0, 62.0)
  wait(1s)
  look(tab)
  expect is_ginger(color_on(tab, 88.0, 57.0))

  // The leap takes 0.6 seconds at the usual pace.
  tab.click("Hurry")
  wait(200ms)
  look(tab)
  expect is_ginger(color_on(tab, 150.0, 62.0))

  // Zooming in doubles her distance from the middle.
  click_at(tab, 100.0, 60.0)
  wait(200ms)
  tab.click("Zoom in")
  look(tab)
  expect is_ginger(color_on(tab, 120.0, 70.0))
}

// Zoomed in once, the kitten is at (96, 64). An arrow pans by a tenth of the canvas.
test "every key works whichever button has the focus" {
  set_time_limit(20m)
  tab = open_house(is_paused: true)

  // A box is set down and taken, since Put back can't have the focus while it's disabled.
  tab.click("Box")
  for _ in 0..2 { click_once(tab, 40.0, 32.0) }
  tab.click("Zoom in")
  for button in ["Zoom in", "Zoom out"] + tab.texts(css("aside button")) {
    tab.focus(button)
    for key in ["+", "right", "right", "down", "3", "h"] { tab.press(key) }
    expect tab.texts(css("[aria-pressed=true]")) == ["Kitten", "Hurry"]
    tab.press("p")
    look(tab)
    expect is_ginger(color_on(tab, 80.0, 68.0)) and not is_ginger(color_on(tab, 96.0, 64.0))

    for key in ["left", "left", "up", "-", "1"] { tab.press(key) }
    expect tab.texts(css("[aria-pressed=true]")) == ["Move", "Pause"] and tab.is_focused(button)
    look(tab)
    expect is_ginger(color_on(tab, 96.0, 64.0)) and not is_ginger(color_on(tab, 80.0, 68.0))
  }
}

test "holding any key down chooses the same tool and pace as pressing it once" {
  set_time_limit(5m)
  tab = open_tab("/")
  for letter in "abcdefghijklmnopqrstuvwxyz0123456789".chars {
    key = "{letter}"
    tab.key_down(key)
    chosen = tab.texts(css("[aria-pressed=true]"))
    for _ in 0..2 {
      tab.key_repeat(key)
      expect tab.texts(css("[aria-pressed=true]")) == chosen
    }

    tab.key_up(key)
  }

  expect tab.texts(css("[aria-pressed=true]")) == ["Box", "Pause"]
}

// A line of pixels across the blossom in the parlor.
fn cross_section(tab: BrowserTab) -> List<TestColor> {
  List.filled_by(60, k => color_on(tab, 30.1 + F64(k % 30) * 0.2, 70.1 + F64(k / 30) * 4.0))
}

test "thread that's sewn and unpicked frame by frame looks just as if it were sewn afresh" {
  set_time_limit(10m)
  tab = open_house()
  at_first = cross_section(tab)
  tab.set_frame_rate(15)
  tab.set_gpu_drawing(true)
  drag(tab, (53.0, 71.0), (33.0, 72.0))
  tab.click("Hurry")
  wait(700ms)
  drag(tab, (33.0, 72.0), (53.0, 71.0))
  wait(300ms)
  tab.click("Pause")
  wait(140ms)
  mended = cross_section(tab)
  expect mended != at_first

  tab.set_frame_rate(60)
  lose_gpu(tab)
  expect cross_section(tab) == mended
}

// A hidden tab has no frames, so the page may get none while the GPU is away.
type Outage = seen | gone_unseen | back_unseen | unseen | twice_unseen

fn replace_gpu(tab: BrowserTab, outage: Outage) {
  if outage is :gone_unseen | :unseen | :twice_unseen { tab.hide() }
  if outage == :twice_unseen {
    tab.lose_gpu(3s)
    wait(5s)
  }

  tab.lose_gpu(0s)
  wait(1s)
  if outage == :gone_unseen { tab.show() }
  if outage == :back_unseen { tab.hide() }
  tab.set_gpu_drawing(true)
  wait(1050ms)
  if outage is :back_unseen | :unseen | :twice_unseen { tab.show() }
  look(tab)
}

test "however the GPU comes and goes, the picture is as it was and the world goes on" {
  set_time_limit(20m)
  tab = open_house(is_paused: true)
  at_first = cross_section(tab)
  tab.click("Crumbs")
  for outage in Outage.all {
    replace_gpu(tab, outage)
    expect cross_section(tab) == at_first

    on_floor = figures(tab, ".ledger")[0]
    click_at(tab, 150.0, 62.0)
    wait(35ms)
    expect figures(tab, ".ledger")[0] == on_floor + 40
  }
}

test "a mouse that moves into an empty hole is announced" {
  set_time_limit(10m)
  tab = open_house()
  drag(tab, (92.0, 29.0), (108.0, 9.0))
  tab.click("Hurry")
  tab.set_frame_rate(15)
  expect becomes_true(20s, () => tab.count(css(".toast")) > 0)
  expect tab.has_text(css(".toast"), "has moved into the empty hole in the wall.")
}

test "on a phone the controls fit below the house, and less motion starts it paused" {
  set_time_limit(5m)
  tab = open_blank_tab()
  tab.set_reduced_motion(true)
  tab.resize(390, 800)
  tab.visit("/")
  expect tab.texts(css(".paces [aria-pressed=true]")) == ["Pause"]
  house = tab.bounding_box(css("canvas"))
  expect house.width == 390.0 and house.height >= 400.0
  for label in ["Move", "Follow", "Box", "Put back", "Hurry"] {
    button = tab.bounding_box(label)
    expect button.y >= house.height and button.x + button.width <= 390.0 and button.y < 760.0
  }

  // Put back is beside the count, and takes no row of its own.
  (count, put_back) = (tab.bounding_box(css(".boxes")), tab.bounding_box("Put back"))
  expect put_back.y == tab.bounding_box("Box").y and put_back.x >= count.x + count.width
}
