import test_tabs { becomes_true, css }
import ./tabs { drag, open_house }

with test_tabs

test "a mouse that moves into an empty hole is announced" {
  set_time_limit(10m)
  tab = open_house()
  drag(tab, (92.0, 29.0), (108.0, 9.0))
  tab.click("Hurry")
  tab.set_frame_rate(15)
  expect becomes_true(20s, () => tab.count(css(".toast")) > 0)
  expect tab.has_text(css(".toast"), "has moved into the empty hole in the wall.")
}
