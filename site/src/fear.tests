import ./grid
import ./helpers { house_with, live_until, mouse_from, number_of, stroll }

// It has walked east from the teapot, which is its home, and straight through the drum.
fn traveler(house: House) -> Mouse {
  var mouse = mouse_from(house, :teapot)
  stroll(edit mouse, house, 0, 28)
  mouse
}

test "a frightened mouse runs to the nearest refuge that it knows, and goes home later" {
  house = house_with([(:teapot, 10, 20), (:drum, 30, 20), (:basket, 38, 24)])
  var mouse = traveler(house)
  known = mouse.body.chart.stitches.size
  startle(edit mouse, 0.1)
  live_until(edit mouse, house, :resting)
  expect mouse.shelter == number_of(house, :drum) and mouse.body.chart.stitches.size == known

  live_until(edit mouse, house, :racing_home)
  live_until(edit mouse, house, :resting)
  expect mouse.shelter == number_of(house, :teapot)
}

test "a mouse that finds its refuge gone runs on to the next" {
  var house = house_with([(:teapot, 10, 20), (:drum, 30, 20)])
  var mouse = traveler(house)
  house.move(number_of(house, :drum), 30, 35)
  flee(edit mouse)
  expect mouse.body.route.last() == grid.tile_at(33, 22)
  live_until(edit mouse, house, :resting)
  expect mouse.shelter == number_of(house, :teapot)
}

test "a mouse that's cut off from all that it knows is lost, until it finds a way round" {
  var house = house_with([(:teapot, 10, 20), (:chair, 40, 35)])
  var mouse = traveler(house)
  house.move(number_of(house, :chair), 25, 20)
  startle(edit mouse, 0.1)
  live_until(edit mouse, house, :lost)
  expect grid.column_of(mouse.body.tile()) == 30
  live_until(edit mouse, house, :resting)
  expect mouse.shelter == number_of(house, :teapot)
}

test "a fright costs a mouse some confidence, but never all of it" {
  house = house_with([(:teapot, 10, 20)])
  var mouse = Mouse { ..traveler(house), confidence: 20 }
  startle(edit mouse, 0.1)
  expect 16 < mouse.confidence < 18

  mouse = traveler(house)
  startle(edit mouse, 0.1)
  expect mouse.confidence == least_confidence
}

test "a mouse whose refuge is snatched from over its head notices, and runs for another" {
  var house = house_with([(:teapot, 10, 20), (:drum, 38, 20)])
  var mouse = traveler(house)
  expect mouse.body.chart.belief(mouse.body.tile()) == :refuge
  house.move(number_of(house, :drum), 30, 35)
  startle(edit mouse, 0.1)
  live_until(edit mouse, house, :resting)
  expect mouse.shelter == number_of(house, :teapot)
}

test "a lost mouse bolts as soon as it steps next to a way that it knows" {
  house = house_with([(:teapot, 10, 20)])
  var mouse = traveler(house)
  mouse.body.displace(grid.center_of(grid.tile_at(30, 26)))
  come_to(edit mouse, house)
  expect mouse.mood == :lost

  // Its old trail is along row 22, and it won't stop to think for a long while.
  (mouse.body.heading, mouse.wait) = (-tau / 4, 60)
  while grid.row_of(mouse.body.tile()) > 23 {
    expect mouse.mood == :lost and mouse.wait > 50
    mouse.step(house, 1.0 / 60.0)
  }

  expect mouse.mood == :fleeing and mouse.body.route.last() == grid.tile_at(13, 22)
}
