test "the whole house fits in the middle of a wide canvas" {
  view = Camera { width: 1000.0, height: 500.0 }.view()
  expect (view.top_left - vec2(-20, 0)).length() < 0.01
  expect (view.size - vec2(200, 100)).length() < 0.01
}
