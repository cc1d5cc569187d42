import test_tabs { css, open_blank_tab }

with test_tabs

test "on a phone the controls fit below the house, and less motion starts it paused" {
  set_time_limit(5m)
  tab = open_blank_tab()
  tab.set_reduced_motion(true)
  tab.resize(390, 800)
  tab.visit("/")
  expect tab.texts(css(".paces [aria-pressed=true]")) == ["Pause"]
  house = tab.bounding_box(css("canvas"))
  expect house.width == 390.0 and house.height >= 400.0
  for label in ["Move", "Follow", "Box", "Put back", "Hurry"] {
    button = tab.bounding_box(label)
    expect button.y >= house.height and button.x + button.width <= 390.0 and button.y < 760.0
  }

  // Put back is beside the count, and takes no row of its own.
  (count, put_back) = (tab.bounding_box(css(".boxes")), tab.bounding_box("Put back"))
  expect put_back.y == tab.bounding_box("Box").y and put_back.x >= count.x + count.width
}
