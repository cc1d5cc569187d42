test "the whole house fits in the middle of a wide canvas" {
  view = Camera(1000.0, 500.0).view()
  expect (view.top_left - vec2(-20, 0)).length() < 0.01
  expect (view.size - vec2(200, 100)).length() < 0.01
}

test "zooming in keeps the same point under the pointer" {
  before = Camera(800.0, 500.0)
  after = before.after(Motion { x: 200.0, y: 100.0, scale: 4.0 })
  expect (after.point_under(200.0, 100.0) - vec2(40, 20)).length() < 0.01
  expect (after.view().size - vec2(40, 25)).length() < 0.01
}
