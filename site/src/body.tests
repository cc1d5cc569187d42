import ./helpers { house_with, number_of }

fn walk_far(edit body: Body, house: House, heading: F32, tiles: Int) {
  body.heading = heading
  for _ in 0..tiles * 4 { _ = body.walk(house, 0.25) }
}

test "a body that walks into a wall slides along it" {
  house = house_with([])
  var body = Body(house, vec2(20.5, 5.5))
  walk_far(edit body, house, -pi / 4, 10)
  expect grid.row_of(body.tile()) == 3 and grid.column_of(body.tile()) == 27
  expect body.nearest_obstacle(house) is some(way) and way.y < 0 and way.x == 0
}

test "wherever it wanders, it runs home on known tiles and lays no thread" (turns: List<u8>) {
  house = house_with([(:teapot, 25, 24), (:chair, 31, 22), (:sofa, 10, 14)])
  var body = Body(house, vec2(27, 26))
  for turn in turns {
    walk_far(edit body, house, F32(turn), 7)
    expect not house.is_solid(body.tile())
    expect (body.at - grid.center_of(body.tile())).max_abs_component() <= 0.5
  }

  known = body.chart.stitches.size
  expect body.head_for(:any_refuge)
  for _ in 0..body.route.size * 8 {
    expect body.run(house, 0.4) != :surprised
    expect body.tile() == body.route[body.next - 1]
  }

  expect house.ground_at(body.tile()) == :refuge and body.run(house, 0.4) == :arrived
  expect body.chart.stitches.size == known
}

test "a run is cut short by furniture that wasn't there before" {
  var house = house_with([(:teapot, 25, 24), (:chair, 5, 5)])
  var body = Body(house, vec2(27, 26.5))
  walk_far(edit body, house, 0, 15)
  house.move(number_of(house, :chair), 32, 24)
  expect body.head_for(:any_refuge)
  while body.run(house, 0.3) == :underway {}
  expect grid.column_of(body.tile()) == 37
  expect not body.head_for(:any_refuge)
}
